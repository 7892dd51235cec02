// SEEK, which is a request to trade with anyone. It tries everyone who is waiting, and makes an
// offer with the best of them.
import time
import ./bundles
import ./notes { Name, Note }
import ./offers
import ./promises
import ./refusal { Refusal }
import ./state { State }

// `worth` is that of the smaller bundle, or none if the two have no even trade.
data Try { partner: Name, worth: Int? }

pub fn seek(edit state: State, name: Name, excepted: [Name], today: time.Date) {
  claim every other in excepted {
    if succeeds {
      not state.invites(name, other) and not promises.adds_offer(old state, state, name, other)
    }
  }

  claim if succeeds { state.row_of(name)?.standing is not some(:asking(_)) }
  claim promises.only_asks_for(old state, state, name) and promises.has_same_plans(old state, state)
  claim promises.adds_no_acceptance(old state, state)
  claim promises.trades_follow_the_steps(old state, state, today)
  claim if succeeds and (old state).standings_match_offers() {
    promises.is_orderly(old state, state, today)
  }

  if excepted.has(name) { fail Refusal.yourself }
  offers.check_ready(state, name)
  received = state.notes_received_by(name)
  offers.check_room(received)

  tries = try_each(state, name, candidates(state, name, excepted, received), today)
  missed = tries.filter(tried => tried.worth is none).map(tried => tried.partner)
  prove every other in missed { other != name and state.is_free(other) }
  if best_partner(tries) is some(partner) {
    prove not missed.has(partner)
    offers.make_offer(edit state, partner, name, today)
  } else {
    start_seeking(edit state, name, excepted, missed)
  }

  prove every other in missed { state.is_free(other) }
  record_misses(edit state, missed, name)
}

fn record_misses(edit state: State, missed: [Name], sender: Name) {
  claim every other in missed { not state.invites(other, sender) and state.is_free(other) }
  claim every other: Name {
    missed.has(other) or state.row_of(other) == (old state).row_of(other)
  }

  claim promises.adds_no_request(old state, state) and promises.has_same_plans(old state, state)
  claim if every other in missed { (old state).is_free(other) } {
    promises.has_same_offers(old state, state)
  }

  for at, other in missed {
    invariant every done in missed[..at] { not state.invites(done, sender) and state.is_free(done) }
    invariant every who: Name {
      missed[..at].has(who) or state.row_of(who) == (old state).row_of(who)
    }

    invariant promises.adds_no_request(old state, state)
      and promises.has_same_plans(old state, state)

    offers.record_miss(edit state, other, sender)
  }
}

fn start_seeking(edit state: State, name: Name, excepted: [Name], missed: [Name]) {
  claim state.is_seeking(name) and promises.has_same_plans(old state, state)
  claim every key: (Name, Name) {
    (state.bars.row(key) is not none)
      == if key.0 == name {
        excepted.has(key.1) or missed.has(key.1)
      } else {
        (old state).bars.row(key) is not none
      }
  }

  claim every other: Name {
    other == name or state.row_of(other) == (old state).row_of(other)
  }

  state.set_standing(name, :seeking)
  state.clear_bars(name)
  for other in excepted { state.bars.put((name, other), :excepted) }
  for other in missed { state.bars.put((name, other), :missed) }
}

// Returns those who are waiting and aren't passed over. `received` is what the sender has received.
fn candidates(state: State, name: Name, excepted: [Name], received: [Note]) -> List<Name> {
  claim every other in result {
    other != name and not excepted.has(other) and state.invites(other, name)
  }

  claim result.all_distinct(other => other)

  state.skippers.all().keys().filter(other => {
    other != name
      and not excepted.has(other)
      and offers.can_be_tried(state, other, name)
      and not offers.has_had_share(received, other)
  })
}

// This keeps only the worths, since each pair's bundles may hold two whole logbooks.
fn try_each(state: State, name: Name, partners: [Name], today: time.Date) -> List<Try> {
  claim result.size == partners.size and every at, tried in result { tried.partner == partners[at] }

  sender = offers.trader(state, name, today)
  partners.map(partner => {
    proposal = bundles.propose(offers.trader(state, partner, today), sender)
    Try { partner, worth: proposal.map(((gets, gives)) => min(gets.worth, gives.worth)) }
  })
}

// A tie goes to the name that is first in ASCII order.
fn best_partner(tries: [Try]) -> Name? {
  claim if result is some(partner) {
    any best in tries { best.partner == partner and best.worth is not none }
  }

  ranks = tries.filter_map(tried => (-(try tried.worth), tried.partner))
  (try ranks.min()).1
}
