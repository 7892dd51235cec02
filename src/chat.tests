import server/scenarios { close }
import ./bench { Bench }
import ./samples { level_note }
import ./scenes {
  ask_afresh, pass_days, reach_last_acceptance, reach_offer, receive, send, send_all, sign_in,
  standing_of, with_server,
}

test "a chat opens at the release, and only for those two" {
  var bench = Bench.with_offer(accepted_by: ["bo"])
  for line in ["SAY ann hello", "CHAT ann"] { expect bench.send("bo", line) == "ERR no_chat" }

  bench.send_all("ann", ["ACCEPT 1", "say  bo   Thanks,  skipper "])
  bench.send_all("bo", ["SAY ann God tur på sjøen"])
  history = "OK 2\n2027-03-01T00:00:00.000Z ann Thanks,  skipper\n2027-03-01T00:00:00.000Z bo God tur på sjøen"
  expect bench.send("ann", "CHAT bo") == history
  expect bench.send("bo", "CHAT ann") == history

  for line in ["SAY ann hello", "CHAT ann"] { expect bench.send("cy", line) == "ERR no_chat" }
  expect bench.send("ann", "SAY cy hello") == "ERR no_chat"
  expect bench.send("ann", "SAY ann hello") == "ERR yourself"
}

test "there is no chat with yourself, or with a name that nobody has" {
  var bench = Bench.with_offer(bo_has: level_note)
  expect bench.send("cy", "CHAT cy") == "ERR yourself"
  for line in ["CHAT zed", "SAY zed hello"] { expect bench.send("cy", line) == "ERR no_chat" }
}

test "a message is one printable line" {
  var bench = Bench.with_offer(accepted_by: ["bo", "ann"])
  expect bench.send("ann", "SAY bo  ") == "ERR usage"
  expect bench.send("ann", "SAY bo hi\r* TRADED 2 WITH cy") == "ERR message"
  expect bench.send("ann", "SAY bo \u{1b}[2J") == "ERR message"
}

test "a chat holds 1,000 messages from a skipper" {
  var bench = Bench.with_offer(accepted_by: ["bo", "ann"])
  for _ in 0..1_000 { bench.send_all("ann", ["SAY bo hello"]) }
  expect bench.send("ann", "SAY bo hello") == "ERR chat_full"
}

test "a partner who fills their side of a chat can still be answered" {
  var bench = Bench.with_offer(accepted_by: ["bo", "ann"])
  for _ in 0..1_000 { bench.send_all("ann", ["SAY bo hello"]) }
  expect bench.send("bo", "SAY ann Your radio is stuck") == "OK"
  expect bench.send("ann", "CHAT bo").ends_with(" bo Your radio is stuck")
}

test "a skipper's chats with two partners are kept apart" {
  var bench = Bench.with_offer(accepted_by: ["bo"])
  bench.send_all("cy", ["PLAN 80 120 50F0", "NOTE 41F3 90 2027-03-01 20", "TRADE ann"])
  bench.send_all("ann", ["ACCEPT 1", "PLAN 80 120 41F3", "TRADE cy", "ACCEPT 2", "SAY bo one"])
  bench.send_all("cy", ["ACCEPT 2", "SAY ann two"])

  for (name, partner, last_words) in [
    ("ann", "bo", "ann one"),
    ("bo", "ann", "ann one"),
    ("ann", "cy", "cy two"),
    ("cy", "ann", "cy two"),
  ] {
    expect bench.send(name, "CHAT {partner}") == "OK 1\n2027-03-01T00:00:00.000Z {last_words}"
  }
}

test "messages arrive at once and in order, and wait for a skipper who is away" with scenarios {
  with_server(() => {
    sign_in("cy")
    reach_last_acceptance()
    expect send("bo", "ACCEPT 1\nSAY ann one\nSAY ann two").ends_with("WITH ann\nOK\nOK")
    expect receive("ann").ends_with("* TRADED 1 WITH bo\n* SAID bo one\n* SAID bo two")
    expect receive("cy") == ""

    close("bo")
    expect send("ann", "SAY bo three") == "OK"
    history = ask_afresh("bo", "CHAT ann")
    expect history.lines().map(line => Text(line.cut(' ').1 else ""))
      == ["3", "bo one", "bo two", "ann three"]
  })
}

// ## A chat that has closed

// It's 1 April. Ann and Bo traded on 1 March, and she sent him a message on 31 March.
fn with_closed_chat(scene: fn()) {
  with_server(() => {
    reach_offer(accepted_by: ["ann", "bo"], bo_has: samples.level_note)
    pass_days(30)
    expect ask_afresh("ann", "SAY bo cod on the edge") == "OK"
    pass_days(1)
    scene()
  })
}

test "both can read a message for 30 days, though its chat has closed" with scenarios {
  with_closed_chat(() => {
    for days_later in [0, 29] {
      pass_days(days_later)
      for (name, partner) in [("bo", "ann"), ("ann", "bo")] {
        history = ask_afresh(name, "CHAT {partner}")
        expect history.starts_with("OK 1\n2027-03-31T")
          and history.ends_with("Z ann cod on the edge")
      }

      expect ask_afresh("bo", "SAY ann thanks").starts_with("ERR no_chat ")
      expect ask_afresh("cy", "CHAT ann").starts_with("ERR no_chat ")
    }

    pass_days(1)
    expect ask_afresh("bo", "CHAT ann").starts_with("ERR no_chat ")
  })
}

fn reach_offer_in_april() {
  send_all("ann", ["NOTE 50F0 100 2027-04-01 350", "TRADE bo"])
  send_all("bo", ["NOTE 41F2 100 2027-04-01 20", "TRADE ann"])
}

test "a closed chat takes no reason, though it still has a message" with scenarios {
  with_closed_chat(() => {
    reach_offer_in_april()
    expect ask_afresh("bo", "CANCEL later") == "OK untold"
    expect standing_of("ann") == "ENDED bo declined"
  })
}

test "the next trade opens a closed chat again, with its messages" with scenarios {
  with_closed_chat(() => {
    expect ask_afresh("bo", "SAY ann thanks").starts_with("ERR no_chat ")
    expect standing_of("ann") == "TRADED 1 WITH bo"
    expect ask_afresh("ann", "READ 1").starts_with("ERR no_trade ")

    reach_offer_in_april()
    for name in ["ann", "bo"] { send_all(name, ["ACCEPT 2"]) }
    expect ask_afresh("bo", "SAY ann thanks") == "OK"
    expect ask_afresh("ann", "CHAT bo").lines().map(line => Text(line.cut(' ').1 else ""))
      == ["2", "ann cod on the edge", "bo thanks"]
  })
}
