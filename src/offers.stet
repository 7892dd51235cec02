// An offer, from when it's made until it's released or called off. A skipper is in one offer at a
// time, so no other trade can change what its notes are worth. declining.stet has CANCEL.
import time
import ./notes { Name }
import ./promises
import ./refusal { Refusal }
import ./state { Ending, State }
import ./trades { Trade, TradeId }

// This replaces both skippers' requests.
pub fn make(edit state: State, take trade: Trade) {
  skippers = trade.skippers()
  id = state.add_trade(trade)
  for name in skippers { state.set_standing(name, :offered(id)) }
}

// Accepting again does no harm, even after the release, so it's safe to repeat after a lost reply.
pub fn accept(edit state: State, name: Name, id: TradeId, today: time.Date) {
  claim every other: TradeId {
    every who: Name {
      if promises.adds_acceptance(old state, state, other, who) { who == name and other == id }
    }
  }

  claim if (old state).trades.row(id) is some(offer)
      and offer.is_open_to(name)
      and offer.date == today {
    succeeds and state.trades.row(id) is some(trade) and trade.is_accepted_by(name)
  }

  claim promises.only_asks_for(old state, state, name) and promises.has_same_plans(old state, state)
  claim promises.adds_no_request(old state, state) and promises.adds_no_reason(old state, state)
  claim every other: TradeId {
    state.trades.row(other) is none or (old state).trades.row(other) is not none
  }

  claim promises.trades_follow_the_steps(old state, state, today)
  claim if succeeds and (old state).standings_match_offers() {
    promises.is_orderly(old state, state, today)
  }

  var trade = state.trades.get(id) else fail Refusal.no_offer
  if not trade.involves(name) { fail Refusal.no_offer }
  if trade.is_released() { return }
  if trade.has_lapsed(today) { fail Refusal.lapsed }
  if trade.terms_for(name).has_accepted { return }

  trade.accept(name)
  state.trades.put(id, trade)
  for skipper in trade.skippers() {
    partner = trade.terms_for(skipper).partner
    state.set_standing(
      skipper,
      if trade.is_released() { :traded(id, partner) } else { :offered(id) },
    )
  }
}

// Ends the skipper's open offer, if they have one.
pub fn call_off(edit state: State, name: Name, ending: Ending) {
  claim promises.only_removes_trades(old state, state)
    and promises.adds_no_request(old state, state)
  claim promises.has_same_plans(old state, state)
  claim if (old state).standings_match_offers() {
    state.standings_match_offers() and promises.only_ends_offer(old state, state, name)
  }

  claim promises.adds_no_reason(old state, state)

  :offered(id) = state.skipper(name).standing else return
  [first, second] = state.trade(id).skippers()
  state.trades.remove(id)
  state.set_standing(first, :ended(second, ending))
  state.set_standing(second, :ended(first, ending))
}
