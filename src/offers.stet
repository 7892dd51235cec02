// How two skippers get from asking each other to a released trade. A skipper is in one offer at a
// time, so no other trade can change what its notes are worth.
import time
import ./bundles { Bundle, Trader }
import ./notes { Name, Note }
import ./promises
import ./refusal { Refusal }
import ./state { Ending, State }
import ./trades { Trade, TradeId }
import ./worth { Outlook }

// `first` was waiting, and `second` has just asked.
pub fn make_offer(edit state: State, first: Name, second: Name, today: time.Date) {
  claim promises.saves_proposal(
    old state,
    state,
    first,
    second,
    proposal(old state, first, second, today),
  )
  claim if (old state).invites(first, second) { promises.only_asks_for(old state, state, second) }
  claim promises.has_same_plans(old state, state) and promises.adds_no_acceptance(old state, state)
  claim every other: Name {
    other == first or other == second or state.row_of(other) == (old state).row_of(other)
  }

  claim every other: Name {
    if promises.adds_offer(old state, state, second, other) { other == first }
  }

  claim promises.adds_no_reason(old state, state)
  claim not state.invites(first, second)
  claim state.row_of(second)?.standing is not some(:asking(_) | :seeking)
  claim promises.trades_follow_the_steps(old state, state, today)
  claim if (old state).standings_match_offers()
      and (old state).is_free(first)
      and (old state).is_free(second) {
    promises.is_orderly(old state, state, today)
  }

  (from_first, from_second) = proposal(state, first, second, today) else {
    record_miss(edit state, first, second)
    return state.set_standing(second, :ended(first, :uneven))
  }

  trade = Trade(today, first, from_first, second, from_second)
  prove state.could_offer(trade)
  id = state.add_trade(trade)
  for name in [first, second] { state.set_standing(name, :offered(id)) }
}

// Records that a skipper who was waiting has no even trade with the partner. A seeker gets no news.
pub fn record_miss(edit state: State, name: Name, partner: Name) {
  claim not state.invites(name, partner)
  claim promises.adds_no_request(old state, state) and promises.has_same_plans(old state, state)
  claim every other: Name {
    other == name or state.row_of(other) == (old state).row_of(other)
  }

  claim state.is_free(name) and promises.adds_no_reason(old state, state)

  if state.skipper(name).standing is :seeking {
    state.bars.put((name, partner), :missed)
  } else {
    state.set_standing(name, :ended(partner, :uneven))
  }
}

pub fn proposal(state: State, first: Name, second: Name, today: time.Date) -> (Bundle, Bundle)? {
  bundles.propose(trader(state, first, today), trader(state, second, today))
}

pub fn trader(state: State, name: Name, today: time.Date) -> Trader {
  claim state.describes(result, name, today)

  plan = state.skipper(name).plan else panic("a skipper needs a plan to ask, and can't remove it")
  own_notes = state.notes_by(name)
  Trader {
    own_notes,
    outlook: Outlook { plan, held: own_notes + state.notes_received_by(name), today },
  }
}

// Accepting again does no harm, even after the release, so it's safe to repeat after a lost reply.
pub fn accept(edit state: State, name: Name, id: TradeId, today: time.Date) {
  claim every other: TradeId {
    every who: Name {
      if promises.adds_acceptance(old state, state, other, who) { who == name and other == id }
    }
  }

  claim if (old state).trades.row(id) is some(offer)
      and offer.is_open_to(name)
      and offer.date == today {
    succeeds and state.trades.row(id) is some(trade) and trade.is_accepted_by(name)
  }

  claim promises.only_asks_for(old state, state, name) and promises.has_same_plans(old state, state)
  claim promises.adds_no_request(old state, state) and promises.adds_no_reason(old state, state)
  claim every other: TradeId {
    state.trades.row(other) is none or (old state).trades.row(other) is not none
  }

  claim promises.trades_follow_the_steps(old state, state, today)
  claim if succeeds and (old state).standings_match_offers() {
    promises.is_orderly(old state, state, today)
  }

  var trade = state.trades.get(id) else fail Refusal.no_offer
  if not trade.involves(name) { fail Refusal.no_offer }
  if trade.is_released() { return }
  if trade.has_lapsed(today) { fail Refusal.lapsed }
  if trade.terms_for(name).has_accepted { return }

  trade.accept(name)
  state.trades.put(id, trade)
  for skipper in trade.skippers() {
    partner = trade.terms_for(skipper).partner
    state.set_standing(
      skipper,
      if trade.is_released() { :traded(id, partner) } else { :offered(id) },
    )
  }
}

// Ends the skipper's open offer, if they have one.
pub fn call_off(edit state: State, name: Name, ending: Ending) {
  claim promises.only_removes_trades(old state, state)
    and promises.adds_no_request(old state, state)
  claim promises.has_same_plans(old state, state)
  claim if (old state).standings_match_offers() {
    state.standings_match_offers() and promises.only_ends_offer(old state, state, name)
  }

  claim promises.adds_no_reason(old state, state)

  :offered(id) = state.skipper(name).standing else return
  [first, second] = state.trade(id).skippers()
  state.trades.remove(id)
  state.set_standing(first, :ended(second, ending))
  state.set_standing(second, :ended(first, ending))
}
