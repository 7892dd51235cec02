import ./bench { Bench }

test "a chat opens at the release, and only for those two" {
  var bench = Bench.with_offer(accepted_by: ["bo"])
  for line in ["SAY ann hello", "CHAT ann"] { expect bench.send("bo", line) == "ERR no_chat" }

  bench.send_all("ann", ["ACCEPT 1", "say  bo   Thanks,  skipper "])
  bench.send_all("bo", ["SAY ann God tur på sjøen"])
  history = "OK 2\n2027-03-01T00:00:00.000Z ann Thanks,  skipper\n2027-03-01T00:00:00.000Z bo God tur på sjøen"
  expect bench.send("ann", "CHAT bo") == history
  expect bench.send("bo", "CHAT ann") == history

  for line in ["SAY ann hello", "CHAT ann"] { expect bench.send("cy", line) == "ERR no_chat" }
  expect bench.send("ann", "SAY cy hello") == "ERR no_chat"
  expect bench.send("ann", "SAY ann hello") == "ERR yourself"
}

test "a message is one printable line" {
  var bench = Bench.with_offer(accepted_by: ["bo", "ann"])
  expect bench.send("ann", "SAY bo  ") == "ERR usage"
  expect bench.send("ann", "SAY bo hi\r* TRADED 2 WITH cy") == "ERR message"
  expect bench.send("ann", "SAY bo \u{1b}[2J") == "ERR message"
}

test "a chat holds 1,000 messages from a skipper" {
  var bench = Bench.with_offer(accepted_by: ["bo", "ann"])
  for _ in 0..1_000 { bench.send_all("ann", ["SAY bo hello"]) }
  expect bench.send("ann", "SAY bo hello") == "ERR chat_full"
}

test "a partner who fills their side of a chat can still be answered" {
  var bench = Bench.with_offer(accepted_by: ["bo", "ann"])
  for _ in 0..1_000 { bench.send_all("ann", ["SAY bo hello"]) }
  expect bench.send("bo", "SAY ann Your radio is stuck") == "OK"
  expect bench.send("ann", "CHAT bo").ends_with(" bo Your radio is stuck")
}

test "a skipper's chats with two partners are kept apart" {
  var bench = Bench.with_offer(accepted_by: ["bo"])
  bench.send_all("cy", ["PLAN 80 120 50F0", "NOTE 41F3 90 2027-03-01 20", "TRADE ann"])
  bench.send_all("ann", ["ACCEPT 1", "PLAN 80 120 41F3", "TRADE cy", "ACCEPT 2", "SAY bo one"])
  bench.send_all("cy", ["ACCEPT 2", "SAY ann two"])

  for (name, partner, last_words) in [
    ("ann", "bo", "ann one"),
    ("bo", "ann", "ann one"),
    ("ann", "cy", "cy two"),
    ("cy", "ann", "cy two"),
  ] {
    expect bench.send(name, "CHAT {partner}") == "OK 1\n2027-03-01T00:00:00.000Z {last_words}"
  }
}
