// SEEK, which is a request to trade with anyone. It tries everyone who is waiting, and makes an
// offer with the best of them.
import time
import ./bundles { Bundle }
import ./matching
import ./notes { Name, Note }
import ./promises
import ./refusal { Refusal }
import ./requests
import ./room
import ./state { State }

// `worth` is that of the smaller bundle, or none if the two have no even trade.
data Try { partner: Name, worth: Int? }

pub fn seek(edit state: State, name: Name, excepted: [Name], today: time.Date) {
  // **No second try.** After a miss, neither of the two invites the other.
  claim every other: Name {
    if succeeds
        and is_tried(old state, name, excepted, other)
        and matching.proposal(old state, other, name, today) is none {
      not state.invites(other, name) and not state.invites(name, other)
    }
  }

  // **The best partner.** If anyone who is tried has an even trade, the sender gets an offer.
  claim every other: Name {
    if succeeds
        and is_tried(old state, name, excepted, other)
        and matching.proposal(old state, other, name, today) is not none {
      not state.is_free(name)
    }
  }

  // It's the one that `propose` makes, so all its claims apply, and nobody else's was better.
  claim every partner: Name {
    if promises.adds_offer(old state, state, name, partner) {
      promises.saves_proposal(
        old state,
        state,
        partner,
        name,
        matching.proposal(old state, partner, name, today),
      )
    }
  }

  claim every partner: Name {
    every other: Name {
      if promises.adds_offer(old state, state, name, partner)
          and is_tried(old state, name, excepted, other) {
        is_no_worse(
          partner,
          worth_of(matching.proposal(old state, partner, name, today)),
          other,
          worth_of(matching.proposal(old state, other, name, today)),
        )
      }
    }
  }

  // Whoever isn't tried keeps their standing, and gets no offer.
  claim every other: Name {
    if other != name and not is_tried(old state, name, excepted, other) {
      state.row_of(other) == (old state).row_of(other)
        and not promises.adds_offer(old state, state, name, other)
    }
  }

  claim every other in excepted {
    if succeeds {
      not state.invites(name, other) and not promises.adds_offer(old state, state, name, other)
    }
  }

  claim if succeeds { state.row_of(name)?.standing is not some(:asking(_)) }
  claim promises.only_asks_for(old state, state, name) and promises.has_same_plans(old state, state)
  claim promises.adds_no_acceptance(old state, state) and promises.adds_no_reason(old state, state)
  claim promises.trades_follow_the_steps(old state, state, today)
  claim if succeeds and (old state).standings_match_offers() {
    promises.is_orderly(old state, state, today)
  }

  if excepted.has(name) { fail Refusal.yourself }
  received = requests.check_may_ask(state, name)

  (best, missed) = choose(state, name, candidates(state, name, excepted, received), today)
  prove every other in missed { other != name and state.is_free(other) }
  if best is some(partner) {
    // They have an even trade, so it's no miss.
    matching.try_pair(edit state, partner, name, today)
  } else {
    start_seeking(edit state, name, excepted, missed)
  }

  prove every other in missed { state.is_free(other) }
  record_misses(edit state, missed, name)
}

spec fn is_tried(state: State, name: Name, excepted: [Name], other: Name) -> Bool {
  other != name
    and not excepted.has(other)
    and state.invites(other, name)
    and state.has_room_for(name, other)
    and state.has_room_for(other, name)
}

// The worth of the smaller bundle, or none if there's no even trade.
spec fn worth_of(proposal: (Bundle, Bundle)?) -> Int? {
  (a, b) = try proposal
  if a.worth < b.worth { a.worth } else { b.worth }
}

spec fn is_no_worse(partner: Name, worth: Int?, other: Name, other_worth: Int?) -> Bool {
  ours = worth else return false
  theirs = other_worth else return true
  ours > theirs or (ours == theirs and partner <= other)
}

fn record_misses(edit state: State, missed: [Name], sender: Name) {
  claim every other in missed { not state.invites(other, sender) and state.is_free(other) }
  claim every other: Name {
    missed.has(other) or state.row_of(other) == (old state).row_of(other)
  }

  claim promises.adds_no_request(old state, state) and promises.has_same_plans(old state, state)
  claim promises.adds_no_reason(old state, state)
  claim if every other in missed { (old state).is_free(other) } {
    promises.has_same_offers(old state, state)
  }

  for at, other in missed {
    invariant every done in missed[..at] { not state.invites(done, sender) and state.is_free(done) }
    invariant every who: Name {
      missed[..at].has(who) or state.row_of(who) == (old state).row_of(who)
    }

    invariant promises.adds_no_request(old state, state)
      and promises.has_same_plans(old state, state)

    matching.record_miss(edit state, other, sender)
  }
}

fn start_seeking(edit state: State, name: Name, excepted: [Name], missed: [Name]) {
  claim state.is_seeking(name) and promises.has_same_plans(old state, state)
  claim every key: (Name, Name) {
    (state.bars.row(key) is not none)
      == if key.0 == name {
        excepted.has(key.1) or missed.has(key.1)
      } else {
        (old state).bars.row(key) is not none
      }
  }

  claim every other: Name {
    other == name or state.row_of(other) == (old state).row_of(other)
  }

  state.set_standing(name, :seeking)
  state.clear_bars(name)
  for other in excepted { state.bars.put((name, other), :excepted) }
  for other in missed { state.bars.put((name, other), :missed) }
}

// Returns those who are waiting and aren't passed over. `received` is what the sender has received.
fn candidates(state: State, name: Name, excepted: [Name], received: [Note]) -> List<Name> {
  proved require received == state.notes_received_by(name)
  claim every other: Name { result.has(other) == is_tried(state, name, excepted, other) }

  state.skippers.all().keys().filter(other => {
    other != name
      and not excepted.has(other)
      and requests.can_be_tried(state, other, name)
      and room.has_room_for(received, other)
  })
}

// Tries each of the others. Returns the best, if any has an even trade, and those who have none.
fn choose(state: State, name: Name, others: [Name], today: time.Date) -> (Name?, List<Name>) {
  claim every other: Name {
    result.1.has(other)
      == (others.has(other) and matching.proposal(state, other, name, today) is none)
  }

  claim if result.0 is none {
    every other in others { result.1.has(other) }
  }

  claim if result.0 is some(partner) {
    others.has(partner) and not result.1.has(partner) and every other in others {
      is_no_worse(
        partner,
        worth_of(matching.proposal(state, partner, name, today)),
        other,
        worth_of(matching.proposal(state, other, name, today)),
      )
    }
  }

  tries = try_each(state, name, others, today)
  (best_partner(tries), tries.filter(tried => tried.worth is none).map(tried => tried.partner))
}

// This keeps only the worths, since each pair's bundles may hold two whole logbooks.
fn try_each(state: State, name: Name, partners: [Name], today: time.Date) -> List<Try> {
  claim result.size == partners.size and every at, tried in result { tried.partner == partners[at] }
  claim every tried in result {
    tried.worth == worth_of(matching.proposal(state, tried.partner, name, today))
  }

  sender = matching.trader(state, name, today)
  partners.map(partner => {
    proposal = bundles.propose(matching.trader(state, partner, today), sender)
    Try { partner, worth: proposal.map(((gets, gives)) => min(gets.worth, gives.worth)) }
  })
}

// A tie goes to the name that is first in ASCII order.
fn best_partner(tries: [Try]) -> Name? {
  claim if result is none {
    every tried in tries { tried.worth is none }
  }

  claim if result is some(partner) {
    any best in tries {
      best.partner == partner
        and every tried in tries { is_no_worse(partner, best.worth, tried.partner, tried.worth) }
    }
  }

  ranks = tries.filter_map(tried => (-(try tried.worth), tried.partner))
  (try ranks.min()).1
}
