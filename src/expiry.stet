// The daily sweep, which ends yesterday's offers and forgets old notes, trades and messages,
// and whom a SEEK that has ended passed over.
import tasks
import time
import server/rules
import ./notes { Haul, Name, NoteId }
import ./offers
import ./plans { Plan }
import ./promises
import ./state { database, is_forgotten, State }
import ./trades { TradeId }
import ./worth

// Sweeps at startup, and within a minute of each midnight in UTC. A failed sweep is tried again.
pub fn run() {
  var swept_on: time.Date? = none
  loop {
    today = time.date(Clock.now())
    if swept_on != today and try_to_sweep() { swept_on = today }
    if tasks.sleep(1m) is not :woke { return }
  }
}

// The sweep is isolated, so that a panic in it doesn't end the server.
fn try_to_sweep() -> Bool {
  tasks.isolated(sweep_everyone) catch e {
    Log.line("can't remove what has expired: {e}")
    return false
  }

  true
}

// Each skipper has a change of their own, so that nobody waits for the whole fleet.
fn sweep_everyone() {
  for name in database.state().skippers.all().keys() {
    database.change(rules.no_caller(), (state, tx) => {
      tx.allow_when_full()
      sweep(edit state, name, time.date(tx.now))
    })
  }
}

pub fn sweep(edit state: State, name: Name, today: time.Date) {
  // It edits no note, so none stops being private, and removes none of the last 30 days.
  claim only_forgets_old_notes(old state, state, today)

  claim promises.messages_are_kept(old state, state, today)

  // It accepts nothing and asks for nothing on anyone's behalf.
  claim promises.only_removes_trades(old state, state)
  claim promises.adds_no_request(old state, state)
  claim promises.adds_no_reason(old state, state)
  claim promises.messages_follow_trades(old state, state)
  claim if (old state).standings_match_offers() { promises.is_orderly(old state, state, today) }

  if state.skipper(name).standing is :offered(id) and state.trade(id).has_lapsed(today) {
    offers.call_off(edit state, name, :lapsed)
  }

  if state.skipper(name).standing is not :seeking { state.clear_bars(name) }
  forget_notes(edit state, name, today)
  forget_trades(edit state, name, today)
  forget_messages(edit state, name, today)
}

pub spec fn only_forgets_old_notes(before: State, after: State, today: time.Date) -> Bool {
  every key: (Name, NoteId) {
    after.notes.row(key) == before.notes.row(key)
      or (after.notes.row(key) is none
        and before.notes.row(key) is some(note)
        and time.days_between(note.haul.date, today) > 30)
  }
}

fn forget_notes(edit state: State, name: Name, today: time.Date) {
  claim only_forgets_old_notes(old state, state, today)

  for (key, note) in state.note_rows(name) {
    if is_forgotten(note.haul.date, today) { state.notes.remove(key) }
  }
}

fn forget_trades(edit state: State, name: Name, today: time.Date) {
  claim every id: TradeId {
    state.trades.row(id) == (old state).trades.row(id)
      or (state.trades.row(id) is none
        and (old state).trades.row(id) is some(trade)
        and trade.is_released()
        and is_forgotten(trade.date, today))
  }

  for id in state.trades_released_to(name) {
    if is_forgotten(state.trade(id).date, today) { state.trades.remove(id) }
  }
}

fn forget_messages(edit state: State, name: Name, today: time.Date) {
  claim promises.messages_are_kept(old state, state, today)
  claim promises.messages_follow_trades(old state, state)

  for (key, message) in state.messages.all().under(name).to_list() {
    if is_forgotten(time.date(message.sent_at), today) { state.messages.remove(key) }
  }
}

// **Held notes.** By the time that a trade is forgotten, its notes are of no use with any plan, so
// their receiver can't be sold them again.
pub proof fn forgotten_notes_are_stale(haul: Haul, traded_on: time.Date, today: time.Date) {
  require is_forgotten(traded_on, today)
  require any plan: Plan { worth.relevance(haul, plan, traded_on) > 0 }
  claim every plan: Plan { worth.relevance(haul, plan, today) == 0 }
}
