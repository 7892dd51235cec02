// How two skippers get from asking each other to a released trade. A skipper is in one offer at a
// time, so no other trade can change what its notes are worth.
import time
import ./bundles { Bundle, Trader }
import ./notes { Name, Note }
import ./promises
import ./refusal { Refusal }
import ./state { Ending, State }
import ./trades { Trade, TradeId }
import ./worth { Outlook }

const max_received_notes = 5_000

// The trade that crosses this adds at most a logbook's 1,000 notes, so one partner can't fill the
// skipper's room.
const max_received_per_partner = 1_000

// Tries the two if the partner has asked too, or is seeking. That uses up both requests, or else
// counts against the SEEK, so that nobody can probe another's notes by trying one plan after
// another.
pub fn ask(edit state: State, name: Name, partner: Name, today: time.Date) {
  // When both have asked, the offer is the one that `propose` makes, so all its claims apply.
  claim if succeeds
      and (old state).is_asking(partner, name)
      and not (old state).is_asking(name, partner) {
    promises.saves_proposal(
      old state,
      state,
      partner,
      name,
      proposal(old state, partner, name, today),
    )
  }

  // The same goes for a seeker who isn't passed over.
  claim if succeeds
      and (old state).invites(partner, name)
      and has_room_for(old state, partner, name)
      and not (old state).is_asking(name, partner) {
    promises.saves_proposal(
      old state,
      state,
      partner,
      name,
      proposal(old state, partner, name, today),
    )
  }

  // **No second try.** A TRADE either just waits, whatever anyone's notes are, or it leaves the
  // partner no longer inviting its sender.
  claim if succeeds and not (old state).invites(partner, name) { state.is_asking(name, partner) }
  claim if succeeds {
    state.is_asking(name, partner) or not state.invites(partner, name)
  }

  // A new one that isn't passed over never just waits, so a miss always counts.
  claim if succeeds
      and has_room_for(old state, partner, name)
      and not (old state).is_asking(name, partner) {
    not state.invites(partner, name)
  }

  claim promises.only_asks_for(old state, state, name) and promises.has_same_plans(old state, state)
  claim every asked: Name {
    if succeeds
        and (state.invites(name, asked) or promises.adds_offer(old state, state, name, asked)) {
      asked == partner
    }
  }

  claim promises.adds_no_acceptance(old state, state) and promises.adds_no_reason(old state, state)
  claim promises.trades_follow_the_steps(old state, state, today)
  claim if succeeds and (old state).standings_match_offers() {
    promises.is_orderly(old state, state, today)
  }

  if partner == name { fail Refusal.yourself }
  check_ready(state, name)
  received = state.notes_received_by(name)
  check_room(received)
  if has_had_share(received, partner) { fail Refusal.partner_full }
  if state.skipper(name).standing == :asking(partner) { return }

  if state.skipper(partner).standing == :asking(name) or can_be_tried(state, partner, name) {
    make_offer(edit state, partner, name, today)
  } else {
    state.set_standing(name, :asking(partner))
  }
}

pub fn check_ready(state: State, name: Name) {
  skipper = state.skipper(name)
  if skipper.plan is none { fail Refusal.no_plan }
  if skipper.standing is :offered(_) { fail Refusal.busy }
}

pub fn check_room(received: [Note]) {
  if received.size >= max_received_notes { fail Refusal.trades_full }
}

// The partner has used up their share of the room of whoever received these notes.
pub fn has_had_share(received: [Note], partner: Name) -> Bool {
  received.count(note => note.author == partner) >= max_received_per_partner
}

pub spec fn has_room_for(state: State, name: Name, partner: Name) -> Bool {
  state.notes_received_by(name).count(note => note.author == partner) < 1_000
}

// The skipper's request is open to the partner, and they have room for more of the partner's notes.
pub fn can_be_tried(state: State, name: Name, partner: Name) -> Bool {
  claim result == (state.invites(name, partner) and has_room_for(state, name, partner))

  state.welcomes(name, partner) and not has_had_share(state.notes_received_by(name), partner)
}

// `first` was waiting, and `second` has just asked.
pub fn make_offer(edit state: State, first: Name, second: Name, today: time.Date) {
  claim promises.saves_proposal(
    old state,
    state,
    first,
    second,
    proposal(old state, first, second, today),
  )
  claim if (old state).invites(first, second) { promises.only_asks_for(old state, state, second) }
  claim promises.has_same_plans(old state, state) and promises.adds_no_acceptance(old state, state)
  claim every other: Name {
    other == first or other == second or state.row_of(other) == (old state).row_of(other)
  }

  claim every other: Name {
    if promises.adds_offer(old state, state, second, other) { other == first }
  }

  claim promises.adds_no_reason(old state, state)
  claim not state.invites(first, second)
  claim state.row_of(second)?.standing is not some(:asking(_) | :seeking)
  claim promises.trades_follow_the_steps(old state, state, today)
  claim if (old state).standings_match_offers()
      and (old state).is_free(first)
      and (old state).is_free(second) {
    promises.is_orderly(old state, state, today)
  }

  (from_first, from_second) = proposal(state, first, second, today) else {
    record_miss(edit state, first, second)
    return state.set_standing(second, :ended(first, :uneven))
  }

  trade = Trade(today, first, from_first, second, from_second)
  prove state.could_offer(trade)
  id = state.add_trade(trade)
  for name in [first, second] { state.set_standing(name, :offered(id)) }
}

// Records that a skipper who was waiting has no even trade with the partner. A seeker gets no news.
pub fn record_miss(edit state: State, name: Name, partner: Name) {
  claim not state.invites(name, partner)
  claim promises.adds_no_request(old state, state) and promises.has_same_plans(old state, state)
  claim every other: Name {
    other == name or state.row_of(other) == (old state).row_of(other)
  }

  claim state.is_free(name) and promises.adds_no_reason(old state, state)

  if state.skipper(name).standing is :seeking {
    state.bars.put((name, partner), :missed)
  } else {
    state.set_standing(name, :ended(partner, :uneven))
  }
}

pub fn proposal(state: State, first: Name, second: Name, today: time.Date) -> (Bundle, Bundle)? {
  bundles.propose(trader(state, first, today), trader(state, second, today))
}

pub fn trader(state: State, name: Name, today: time.Date) -> Trader {
  claim state.describes(result, name, today)

  plan = state.skipper(name).plan else panic("a skipper needs a plan to ask, and can't remove it")
  own_notes = state.notes_by(name)
  Trader {
    own_notes,
    outlook: Outlook { plan, held: own_notes + state.notes_received_by(name), today },
  }
}

// Accepting again does no harm, even after the release, so it's safe to repeat after a lost reply.
pub fn accept(edit state: State, name: Name, id: TradeId, today: time.Date) {
  claim every other: TradeId {
    every who: Name {
      if promises.adds_acceptance(old state, state, other, who) { who == name and other == id }
    }
  }

  claim if (old state).trades.row(id) is some(offer)
      and offer.is_open_to(name)
      and offer.date == today {
    succeeds and state.trades.row(id) is some(trade) and trade.is_accepted_by(name)
  }

  claim promises.only_asks_for(old state, state, name) and promises.has_same_plans(old state, state)
  claim promises.adds_no_request(old state, state) and promises.adds_no_reason(old state, state)
  claim every other: TradeId {
    state.trades.row(other) is none or (old state).trades.row(other) is not none
  }

  claim promises.trades_follow_the_steps(old state, state, today)
  claim if succeeds and (old state).standings_match_offers() {
    promises.is_orderly(old state, state, today)
  }

  var trade = state.trades.get(id) else fail Refusal.no_offer
  if not trade.involves(name) { fail Refusal.no_offer }
  if trade.is_released() { return }
  if trade.has_lapsed(today) { fail Refusal.lapsed }
  if trade.terms_for(name).has_accepted { return }

  trade.accept(name)
  state.trades.put(id, trade)
  for skipper in trade.skippers() {
    partner = trade.terms_for(skipper).partner
    state.set_standing(
      skipper,
      if trade.is_released() { :traded(id, partner) } else { :offered(id) },
    )
  }
}

// Ends the skipper's open offer, if they have one.
pub fn call_off(edit state: State, name: Name, ending: Ending) {
  claim promises.only_removes_trades(old state, state)
    and promises.adds_no_request(old state, state)
  claim promises.has_same_plans(old state, state)
  claim if (old state).standings_match_offers() {
    state.standings_match_offers() and promises.only_ends_offer(old state, state, name)
  }

  claim promises.adds_no_reason(old state, state)

  :offered(id) = state.skipper(name).standing else return
  [first, second] = state.trade(id).skippers()
  state.trades.remove(id)
  state.set_standing(first, :ended(second, ending))
  state.set_standing(second, :ended(first, ending))
}
