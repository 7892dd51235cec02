// Helpers for scenes, which are tests that run the real main on a simulated network, disk and
// clock. They start on 2027-03-01.
import server/scenarios { close, move_clock, send_sigterm, start, wait, write_bytes }
import ./main { run_relay }
import ./samples { anns_note, anns_offer, bos_note, bos_offer }

// ## The relay

pub const three_skippers: List<Text> = ["ann", "bo", "cy"]

pub fn token(name: Str) -> Text { "{name}-0123456789abcdef" }

pub fn tokens_for(fleet: [Text]) -> Text {
  "TOKENS={fleet.map(name => "{name}:{token(name)}").join(",")}"
}

// Ann, Bo and Cy have tokens.
pub fn with_server(scene: fn()) { run_relay(tokens_for(three_skippers), scene) }

pub fn restart_with(fleet: [Text]) {
  send_sigterm()
  start([tokens_for(fleet)])
}

// The clock moves on by that many days, and the sweep runs.
pub fn pass_days(days: Int) {
  move_clock(24h * days)
  wait(1m)
}

// ## Connections that stay open

// Sends a line on the named connection, and returns all that comes back.
pub fn send(connection: Str, line: Str) -> Text {
  write_bytes(connection, "{line}\n", 5s).bytes().utf8_lossy().trim_end()
}

pub fn receive(connection: Str) -> Text {
  write_bytes(connection, "", 1s).bytes().utf8_lossy().trim_end()
}

// Signs in on a connection that's named after the skipper, who has to be told just that news.
pub fn sign_in(name: Str, told: Str = "") {
  expect send(name, "LOGIN {token(name)}")
    == if told.is_empty() { "OK {name}" } else { "OK {name}\n* {told}" }
}

// Sends a SEEK that brings no offer.
pub fn seek_in_vain(name: Str) { expect send(name, "SEEK") == "OK\n* SEEKING" }

// ## A new connection for each line

// Returns the reply without any news.
pub fn ask_afresh(name: Str, line: Str) -> Text {
  replies = send("afresh", "LOGIN {token(name)}\n{line}")
  close("afresh")
  replies.lines().filter(reply => not reply.starts_with("* "))[1..].join("\n")
}

// Sends lines that all have to be accepted.
pub fn send_all(name: Str, lines: [Text]) {
  for line in lines { expect ask_afresh(name, line).starts_with("OK") }
}

pub fn standing_of(name: Str) -> Text { ask_afresh(name, "STATUS").lines()[1] }

// Returns whether trade 1 was released, and fails unless that's so for both or for neither.
pub fn is_released_to_both() -> Bool {
  (anns, bos) = (ask_afresh("ann", "READ 1"), ask_afresh("bo", "READ 1"))
  if anns.starts_with("ERR no_trade ") and bos.starts_with("ERR no_trade ") { return false }
  expect (anns, bos) == ("OK 1\nbo {bos_note}", "OK 1\nann {anns_note}")
  true
}

// ## Where scenes begin

// Each of them signs in, and lodges their plan and note.
pub fn lodge_logbooks(names: [Text]) {
  for name in names {
    sign_in(name)
    expect send(name, samples.logbook(name).join("\n")) == "OK\nOK 1"
  }
}

// Ann and Bo have offer 1, and those named have accepted it. This signs nobody in.
pub fn reach_offer(accepted_by: [Str] = [], bo_has: Str = samples.bos_note) {
  for (name, lines) in samples.steps_to_offer(accepted_by, bo_has) { send_all(name, lines) }
}

// Ann has accepted offer 1, and Bo has yet to. Both are signed in, and have read their news.
pub fn reach_last_acceptance() {
  reach_offer(accepted_by: ["ann"])
  sign_in("ann", told: "{anns_offer} ACCEPTED you")
  sign_in("bo", told: "{bos_offer} ACCEPTED them")
}

pub const anns_second_offer = "OFFER 2 WITH bo GIVE 224 NOTES 1,2 GET 224 AREAS 1"
pub const bos_second_offer = "OFFER 2 WITH ann GIVE 224 NOTES 1,2 GET 224 AREAS 1"

// Ann and Bo have completed trade 1, and nobody has accepted their offer 2. They and Cy are signed
// in, and have read their news.
pub fn with_second_offer(scene: fn()) {
  with_server(() => {
    reach_offer(accepted_by: ["ann", "bo"], bo_has: samples.level_note)
    send_all("ann", ["NOTE 50F1 100 2027-03-01 350", "TRADE bo"])
    send_all("bo", ["NOTE 41F3 100 2027-03-01 20", "TRADE ann"])
    sign_in("ann", told: "{anns_second_offer} ACCEPTED nobody")
    sign_in("bo", told: "{bos_second_offer} ACCEPTED nobody")
    sign_in("cy")
    scene()
  })
}
