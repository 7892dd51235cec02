import server/scenarios { move_clock, set_disk_fault, wait }
import ./bench { Bench }
import ./samples { level_note }
import ./scenes { reach_last_acceptance, receive, send, with_server }

test "an offer lasts for the day that it was made" {
  var bench = Bench.with_offer(accepted_by: ["bo"])
  bench.sweep_on_day(0)
  expect bench.send("ann", "STATUS").starts_with("OK 1\nOFFER 1 ")

  bench.sweep_on_day(each(1, -1))
  expect bench.send("ann", "STATUS") == "OK 1\nENDED bo lapsed"
  expect bench.send("ann", "ACCEPT 1") == "ERR no_offer"
}

test "notes, trades and messages are kept for 30 days" {
  var bench = Bench.with_offer(accepted_by: ["bo", "ann"], bo_has: level_note)
  bench.send_all("ann", ["SAY bo hello"])

  bench.sweep_on_day(30)
  for line in ["NOTES", "READ 1", "CHAT ann"] {
    expect bench.send("bo", line).starts_with("OK 1\n")
  }

  bench.sweep_on_day(31)
  for line in ["NOTES", "TRADES"] { expect bench.send("bo", line) == "OK 0" }
  expect bench.send("bo", "SAY ann hello") == "ERR no_chat"
  expect bench.state.messages.size() == 0
  expect bench.send("bo", "PLAN") == "OK 80 120 50F0 50F1"
}

test "the server ends an offer after midnight, and forgets a trade after 30 days" with scenarios {
  with_server(() => {
    reach_last_acceptance()
    move_clock(15h)
    wait(1m)
    expect receive("ann") == "* ENDED bo lapsed"
    expect receive("bo") == "* ENDED ann lapsed"

    _ = send("ann", "TRADE bo")
    _ = send("bo", "TRADE ann\nACCEPT 2")
    expect send("ann", "ACCEPT 2").ends_with("* TRADED 2 WITH bo")
    move_clock(24h * 31)
    wait(1m)
    expect send("ann", "TRADES\nNOTES") == "OK 0\nOK 0"
  })
}

test "a sweep that can't be saved is tried again, and the offer can't be accepted meanwhile"
    with scenarios {
  with_server(() => {
    reach_last_acceptance()
    set_disk_fault(:full)
    move_clock(15h)
    wait(1m)
    expect send("bo", "ACCEPT 1").starts_with("ERR lapsed ")

    set_disk_fault(:ok)
    wait(1m)
    expect receive("ann") == "* ENDED bo lapsed"
  })
}
