import ./bench { Bench }
import ./samples { level_note }

test "an offer lasts for the day that it was made" {
  var bench = Bench.with_offer(accepted_by: ["bo"])
  bench.sweep_on_day(0)
  expect bench.send("ann", "STATUS").starts_with("OK 1\nOFFER 1 ")

  bench.sweep_on_day(each(1, -1))
  expect bench.send("ann", "STATUS") == "OK 1\nENDED bo lapsed"
  expect bench.send("ann", "ACCEPT 1") == "ERR no_offer"
}

test "notes, trades and messages are kept for 30 days" {
  var bench = Bench.with_offer(accepted_by: ["bo", "ann"], bo_has: level_note)
  bench.send_all("ann", ["SAY bo hello"])

  bench.sweep_on_day(30)
  for line in ["NOTES", "READ 1", "CHAT ann"] {
    expect bench.send("bo", line).starts_with("OK 1\n")
  }

  bench.sweep_on_day(31)
  for line in ["NOTES", "TRADES"] { expect bench.send("bo", line) == "OK 0" }
  expect bench.send("bo", "SAY ann hello") == "ERR no_chat"
  expect bench.state.messages.size() == 0
  expect bench.send("bo", "PLAN") == "OK 80 120 50F0 50F1"
}
