// A relay with no disk or network, for the tests of requests.
import time
import server/saved_state
import ./commands
import ./protocol
import ./queries
import ./samples
import ./state { State }

pub type Bench { pub state: State = State(), pub today: time.Date = samples.today }

// Handles a request as a session does. A refusal is returned without its advice.
pub fn Bench.send(edit self, name: Str, line: Str) -> Text {
  var draft = copy @state
  reply = respond(edit draft, name, line, @today) catch reason { return "ERR {reason.name}" }

  var tx = saved_state.fake_tx("", @today.start_of_day())
  saved_state.run_rules(@state, draft, edit tx)
  expect tx.broken_rule is none
  @state = draft
  reply
}

// Sends lines that all have to be accepted.
pub fn Bench.send_all(edit self, name: Str, lines: [Str]) {
  for line in lines { expect @send(name, line).starts_with("OK") }
}

fn respond(edit state: State, name: Str, line: Str, today: time.Date) -> Text {
  match protocol.parse(line) {
    :query(query) => queries.run(state, name, query)
    :command(command) =>
      commands.run(edit state, ["ann", "bo", "cy"], name, command, today.start_of_day())
    :quit => "OK"
  }
}
