import ./bench { Bench }

fn Bench.pass_days(edit self, days: Int) {
  @today = @today.plus_days(days) else panic("no such date")
  for name in ["ann", "bo"] { sweep(edit @state, name, @today) }
}

fn bench_before_release() -> Bench {
  var bench = Bench {}
  bench.send_all("ann", ["PLAN 80 120 41F2", "NOTE 50F0 100 2027-03-01 350", "TRADE bo"])
  bench.send_all("bo", ["PLAN 80 120 50F0", "NOTE 41F2 90 2027-03-01 20", "TRADE ann", "ACCEPT 1"])
  bench
}

test "an offer lasts for the day that it was made" {
  var bench = bench_before_release()
  bench.pass_days(0)
  expect bench.send("ann", "STATUS").starts_with("OK 1\nOFFER 1 ")

  bench.pass_days(each(1, -1))
  expect bench.send("ann", "STATUS") == "OK 1\nENDED bo lapsed"
  expect bench.send("ann", "ACCEPT 1") == "ERR no_offer"
}

test "notes, trades and messages are kept for 30 days" {
  var bench = bench_before_release()
  bench.send_all("ann", ["ACCEPT 1", "SAY bo hello"])

  bench.pass_days(30)
  for line in ["NOTES", "READ 1", "CHAT ann"] {
    expect bench.send("bo", line).starts_with("OK 1\n")
  }

  bench.pass_days(1)
  for line in ["NOTES", "TRADES"] { expect bench.send("bo", line) == "OK 0" }
  expect bench.send("bo", "SAY ann hello") == "ERR no_chat"
  expect bench.state.messages.size() == 0
  expect bench.send("bo", "PLAN") == "OK 80 120 50F0"
}
