// Trying two skippers, which is to work out the offer that they'd get now. If they have no even
// trade, that's a miss. Both TRADE and SEEK come to this.
import time
import ./bundles { Bundle, Trader }
import ./notes { Name }
import ./offers
import ./promises
import ./state { State }
import ./trades { Trade }
import ./worth { Outlook }

// Makes the two an offer if they have an even trade, and otherwise records a miss. `first` was
// waiting, and `second` has just asked.
pub fn try_pair(edit state: State, first: Name, second: Name, today: time.Date) {
  claim promises.saves_proposal(
    old state,
    state,
    first,
    second,
    proposal(old state, first, second, today),
  )
  claim if (old state).invites(first, second) { promises.only_asks_for(old state, state, second) }
  claim promises.has_same_plans(old state, state) and promises.adds_no_acceptance(old state, state)
  claim every other: Name {
    other == first or other == second or state.row_of(other) == (old state).row_of(other)
  }

  claim every other: Name {
    if promises.adds_offer(old state, state, second, other) { other == first }
  }

  claim promises.adds_no_reason(old state, state)
  claim not state.invites(first, second)
  claim state.row_of(second)?.standing is not some(:asking(_) | :seeking)
  claim promises.trades_follow_the_steps(old state, state, today)
  claim if (old state).standings_match_offers()
      and (old state).is_free(first)
      and (old state).is_free(second) {
    promises.is_orderly(old state, state, today)
  }

  (from_first, from_second) = proposal(state, first, second, today) else {
    record_miss(edit state, first, second)
    return state.set_standing(second, :ended(first, :uneven))
  }

  trade = Trade(today, first, from_first, second, from_second)
  prove state.could_offer(trade)
  offers.make(edit state, trade)
}

// Records that a skipper who was waiting has no even trade with the partner. A seeker gets no news.
pub fn record_miss(edit state: State, name: Name, partner: Name) {
  claim not state.invites(name, partner)
  claim promises.adds_no_request(old state, state) and promises.has_same_plans(old state, state)
  claim every other: Name {
    other == name or state.row_of(other) == (old state).row_of(other)
  }

  claim state.is_free(name) and promises.adds_no_reason(old state, state)

  if state.skipper(name).standing is :seeking {
    state.bars.put((name, partner), :missed)
  } else {
    state.set_standing(name, :ended(partner, :uneven))
  }
}

pub fn proposal(state: State, first: Name, second: Name, today: time.Date) -> (Bundle, Bundle)? {
  bundles.propose(trader(state, first, today), trader(state, second, today))
}

pub fn trader(state: State, name: Name, today: time.Date) -> Trader {
  claim state.describes(result, name, today)

  plan = state.skipper(name).plan else panic("a skipper needs a plan to ask, and can't remove it")
  own_notes = state.notes_by(name)
  Trader {
    own_notes,
    outlook: Outlook { plan, held: own_notes + state.notes_received_by(name), today },
  }
}
