// A relay with no disk or network, for the tests of commands and queries.
import time
import server/saved_state
import ./bundles { Bundle }
import ./commands
import ./expiry
import ./protocol
import ./queries
import ./samples { four_skippers }
import ./state { State }
import ./trades { Trade }

pub type Bench { pub state: State = State(), pub today: time.Date = samples.today }

// Ann and Bo have offer 1, and those named have accepted it.
pub fn Bench.with_offer(accepted_by: [Str] = [], bo_has: Str = samples.bos_note) -> Bench {
  var bench = Bench {}
  for (name, lines) in samples.steps_to_offer(accepted_by, bo_has) { bench.send_all(name, lines) }
  bench
}

// Each of the four skippers has lodged their plan and note, and nobody has asked for anything.
pub fn Bench.with_logbooks() -> Bench {
  var bench = Bench {}
  for name in four_skippers { bench.send_all(name, samples.logbook(name)) }
  bench
}

// Handles a line as a session does. A refusal is returned without its advice.
pub fn Bench.send(edit self, name: Str, line: [u8]) -> Text {
  var draft = copy @state
  reply = respond(edit draft, name, line, @today) catch refusal { return "ERR {refusal.name}" }

  var tx = saved_state.fake_tx("", @today.start_of_day())
  saved_state.run_rules(@state, draft, edit tx)
  expect tx.broken_rule is none
  @state = draft
  reply
}

// Sends lines that all have to be accepted.
pub fn Bench.send_all(edit self, name: Str, lines: [Text]) {
  for line in lines { expect @send(name, line).starts_with("OK") }
}

pub fn Bench.ask_each_other(edit self, first: Str, second: Str) {
  @send_all(first, ["TRADE {second}"])
  @send_all(second, ["TRADE {first}"])
}

pub fn Bench.status(edit self, name: Str) -> Text { @send(name, "STATUS").lines()[1..].join("; ") }

// Adds a released trade in which each gives that many notes. Lodging them would take seconds.
pub fn Bench.add_release(edit self, first: Str, from_first: Int, second: Str, from_second: Int) {
  var trade = Trade(@today, first, pieces(first, from_first), second, pieces(second, from_second))
  for name in [first, second] { trade.accept(name) }
  _ = @state.add_trade(trade)
}

fn pieces(author: Str, count: Int) -> Bundle {
  notes = List.filled(count, samples.note(author, "10B0"))
  Bundle { notes, worth: 224, area_count: 1, drawn_from: [] }
}

// Day 0 is the one on which the Bench began.
pub fn Bench.sweep_on_day(edit self, day: Int) {
  @today = samples.today.plus_days(day) else panic("no such date")
  for name in four_skippers { expiry.sweep(edit @state, name, @today) }
}

fn respond(edit state: State, name: Str, line: [u8], today: time.Date) -> Text {
  match protocol.parse(line) {
    :query(query) => queries.run(state, name, query)
    :command(command) =>
      commands.run(edit state, four_skippers, name, command, today.start_of_day())
    :quit => "OK"
  }
}
