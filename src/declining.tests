import tasks
import server/scenarios { close, power_loss, send_sigterm, start, wait, write_bytes }
import ./bench { Bench }
import ./scenes {
  anns_second_offer, ask_afresh, bos_second_offer, reach_offer, receive, restart_with, seek_in_vain,
  send, send_all, sign_in, standing_of, three_skippers, token, tokens_for, with_second_offer,
  with_server,
}

// Ann sends a CANCEL that has to decline her offer with Bo.
fn ann_declines(line: Str) { expect send("ann", line) == "OK\n* ENDED bo declined" }

// ## Who is told a reason

test "a reason goes to the skipper whose offer was declined, and to nobody else" with scenarios {
  with_second_offer(() => {
    ann_declines("CANCEL hauling now, ask at six")
    expect receive("bo") == "* ENDED ann declined hauling now, ask at six"
    expect send("bo", "STATUS") == "OK 1\nENDED ann declined hauling now, ask at six"
    expect receive("cy") == ""
    expect send("cy", "STATUS") == "OK 1\nIDLE"
    expect send("ann", "CHAT bo") == "OK 0"
  })
}

test "a stranger's reason is dropped, whether they met by name or by SEEK" with scenarios {
  with_server(() => {
    reach_offer()
    expect send("ann", "LOGIN {token("ann")}").starts_with("OK ann\n* OFFER 1 ")
    reply = ask_afresh("bo", "CANCEL buy my nets")
    expect receive("ann") == "* ENDED bo declined"
    expect reply == "OK untold"
    expect send("ann", "STATUS") == "OK 1\nENDED bo declined"
    restart_with(three_skippers)
    expect ask_afresh("ann", "STATUS") == "OK 1\nENDED bo declined"

    for name in ["ann", "bo"] { send_all(name, ["SEEK"]) }
    expect ask_afresh("ann", "CANCEL who are you?") == "OK untold"
    expect standing_of("bo") == "ENDED ann declined"

    for name in ["ann", "bo"] { send_all(name, ["SEEK"]) }
    expect standing_of("ann").starts_with("OFFER 3 ")
    expect ask_afresh("ann", "CANCEL") == "OK"
  })
}

test "a trade with someone else doesn't let a reason through" with scenarios {
  with_server(() => {
    reach_offer()
    send_all("ann", ["CANCEL", "TRADE cy"])
    send_all("cy", ["PLAN 80 120 50F0 50F1", "NOTE 41F3 100 2027-03-01 20", "TRADE ann"])
    for name in ["ann", "cy"] { send_all(name, ["ACCEPT 2"]) }
    send_all("ann", ["TRADE bo"])
    send_all("bo", ["TRADE ann"])

    expect ask_afresh("ann", "CANCEL hello") == "OK untold"
    expect standing_of("bo") == "ENDED ann declined"
  })
}

test "a reason that was dropped stays dropped once the two have a chat" {
  var bench = Bench.with_offer()
  expect bench.send("bo", "CANCEL buy my nets") == "OK untold"
  bench.add_release("ann", 1, "bo", 1)
  expect (bench.status("ann"), bench.send("ann", "CHAT bo")) == ("ENDED bo declined", "OK 0")
}

test "a CANCEL needs no reason, and one that withdraws a request tells nobody its reason"
    with scenarios {
  with_second_offer(() => {
    ann_declines("CANCEL")
    expect receive("bo") == "* ENDED ann declined"

    expect send("ann", "TRADE bo") == "OK\n* ASKING bo"
    expect send("ann", "CANCEL never mind") == "OK\n* IDLE"
    expect send("bo", "STATUS") == "* ASKED ann\nOK 1\nENDED ann declined"
    seek_in_vain("ann")
    expect send("ann", "CANCEL off home") == "OK\n* IDLE"
  })
}

// ## What a reason may be

test "the longest reason is told whole" with scenarios {
  with_second_offer(() => {
    send_all("ann", ["ACCEPT 2"])
    for name in ["ann", "bo"] { _ = receive(name) }
    longest = each("ø".repeat(40), "x".repeat(80))
    ann_declines("CANCEL  {longest} ")
    expect receive("bo") == "* ENDED ann declined {longest}"
  })
}

test "a reason keeps its own spacing, and a later CANCEL can't change it" with scenarios {
  with_second_offer(() => {
    ann_declines("cancel   not  today  ")
    expect send("ann", "CANCEL again").starts_with("ERR no_offer ")
    expect send("ann", "CANCEL {"x".repeat(81)}").starts_with("ERR no_offer ")
    expect write_bytes("bo", "STATUS\n", 5s).bytes()
      == "* ENDED ann declined not  today\nOK 1\nENDED ann declined not  today\n"
  })
}

test "a reason is trimmed as a message is, and may begin with the command's own word" {
  var bench = Bench.with_offer()
  bench.add_release("ann", 1, "bo", 1)
  (line, ending) = each(
    ("CANCEL \t ", "declined"),
    ("\tCANCEL\tlater\t", "declined later"),
    ("CANCEL CANCEL", "declined CANCEL"),
    ("CANCEL \u{a0}", "declined \u{a0}"),
  )
  bench.send_all("ann", [line])
  expect bench.status("bo") == "ENDED ann {ending}"
}

test "a reason may have just the characters that a message may" (character: Char) {
  var bench = Bench.with_offer()
  bench.add_release("ann", 1, "bo", 1)
  words = "a{character}b"
  expect (bench.send("ann", "SAY bo {words}"), bench.send("ann", "CANCEL {words}")) is ("OK", "OK")
    | ("ERR message", "OK untold")
}

// ## The offer is declined, whatever its reason

test "an offer that was declined with a reason can't be released" with scenarios {
  with_second_offer(() => {
    send_all("bo", ["ACCEPT 2"])
    send_all("ann", ["CANCEL too small"])
    expect standing_of("bo") == "ENDED ann declined too small"
    expect ask_afresh("ann", "ACCEPT 2").starts_with("ERR no_offer ")
    expect ask_afresh("bo", "READ 2").starts_with("ERR no_trade ")
  })
}

const torshavn_in_latin_1: List<u8> = concat(["T", [0xf3], "rshavn"])

test "a reason that can't be passed on still declines an offer that its sender has accepted"
    with scenarios {
  with_second_offer(() => {
    expect send("ann", "ACCEPT 2") == "OK\n* {anns_second_offer} ACCEPTED you"
    reason = each(
      concat(["x".repeat(81)]),
      concat(["ø".repeat(41)]),
      concat(["x".repeat(505)]),
      concat(["a\tb"]),
      concat(["a\r* TRADED 2 WITH ann"]),
      torshavn_in_latin_1,
    )
    reply = write_bytes("ann", concat(["CANCEL ", reason, "\n"]), 5s).bytes()

    expect ask_afresh("bo", "ACCEPT 2").starts_with("ERR no_offer ")
    expect ask_afresh("bo", "READ 2").starts_with("ERR no_trade ")
    expect standing_of("bo") == "ENDED ann declined"
    expect reply == "OK untold\n* ENDED bo declined\n"
  })
}

test "a CANCEL of over 512 bytes closes the connection, and declines nothing" with scenarios {
  with_second_offer(() => {
    expect send("ann", "CANCEL {"x".repeat(506)}") == "* BYE that line is too long"
    expect standing_of("ann") == "{anns_second_offer} ACCEPTED nobody"
  })
}

test "a bad reason makes no difference without an offer, and other lines still need UTF-8"
    with scenarios {
  with_server(() => {
    reach_offer()
    send_all("ann", ["CANCEL"])
    cancel = "CANCEL {"x".repeat(81)}"
    expect ask_afresh("ann", cancel).starts_with("ERR no_offer ")
    expect ask_afresh("ann", "TRADE cy\n{cancel}\nSTATUS") == "OK\nOK\nOK 1\nIDLE"

    sign_in("ann")
    for start in ["SAY bo ", "CANCEL", ""] {
      reply = write_bytes("ann", concat([start, torshavn_in_latin_1, "\n"]), 5s)
      expect reply.bytes().starts_with("ERR unknown ")
    }
  })
}

// Whatever may follow the word CANCEL. Repeating a piece reaches the limits on a reason and a line.
type Piece = byte(u8) | character(Char) | word
type Repeats = Int where 1 <= it <= 505
type Tail = List<(Piece, Repeats)> where it.size <= 4

fn bytes_of(tail: Tail) -> List<u8> {
  bytes = tail.flat_map(((piece, repeats)) => {
    once = match piece {
      :byte(byte) => concat([[byte]])
      :character(character) => concat(["{character}"])
      :word => concat(["no "])
    }

    List.filled(repeats, once).flat_map(part => part)
  })

  bytes.filter(byte => byte != '\n').first_items(505)
}

test "whatever follows CANCEL on its line, it ends all that a plain one would" (tail: Tail) {
  var bench = Bench.with_offer()
  has_chat = each(true, false)
  if has_chat { bench.add_release("ann", 1, "bo", 1) }
  bench.send_all("ann", ["ACCEPT 1"])

  // Bo is told a reason of up to 80 bytes, if he could have been sent it as part of a message.
  rest = bytes_of(tail)
  reason = rest.trim()
  is_told = 1 <= reason.size <= 80 and bench.send("ann", concat(["SAY bo x", reason])) == "OK"
  cancel = concat([each("CANCEL ", "cancel\t"), rest])
  reply = bench.send("ann", cancel)
  expect bench.send("bo", "ACCEPT 1") == "ERR no_offer"
  expect reply == if is_told or reason.is_empty() { "OK" } else { "OK untold" }
  expect bench.status("bo")
    == "ENDED ann declined" + if is_told { " {reason.utf8_lossy()}" } else { "" }

  expect bench.send("ann", cancel) == "ERR no_offer"
  for request in ["TRADE cy", "SEEK"] {
    bench.send_all("ann", [request])
    expect (bench.send("ann", cancel), bench.status("ann")) == ("OK", "IDLE")
  }
}

test "when both decline at once, just one reason is told" with scenarios {
  with_second_offer(() => {
    simulate(only: [], () => {
      _ = tasks.map(["ann", "bo"], name => send(name, "CANCEL {name} says no"))
    })

    expect (standing_of("ann")[..], standing_of("bo")[..]) is (
      "ENDED bo declined",
      "ENDED ann declined ann says no",
    ) | ("ENDED bo declined bo says no", "ENDED ann declined")
  })
}

test "whatever fails, an offer is declined together with its reason, or still stands"
    with scenarios {
  with_second_offer(() => {
    expect send("ann", "ACCEPT 2") == "OK\n* {anns_second_offer} ACCEPTED you"
    reply = simulate(() => send("ann", "CANCEL too small"))

    // A CANCEL with no answer may still be on its way to disk.
    if reply.is_empty() { wait(10s) }
    standing = standing_of("bo")
    is_declined = standing == "ENDED ann declined too small"
    expect is_declined
      or (standing == "{bos_second_offer} ACCEPTED them" and not reply.starts_with("OK"))

    _ = ask_afresh("bo", "ACCEPT 2")
    for (name, note) in [
      ("ann", "bo 41F3 100 2027-03-01 20"),
      ("bo", "ann 50F1 100 2027-03-01 350"),
    ] {
      read = ask_afresh(name, "READ 2")
      expect if is_declined { read.starts_with("ERR no_trade ") } else { read == "OK 1\n{note}" }
    }
  })
}

// ## How long a reason lasts

test "a reason outlasts a restart, and goes when the standing next changes" with scenarios {
  with_second_offer(() => {
    close("bo")
    ann_declines("CANCEL gone in to Tórshavn")
    if each(true, false) { power_loss() } else { send_sigterm() }
    start([tokens_for(each(three_skippers, ["bo"], ["ann"]))])
    restart_with(three_skippers)

    expect send("bo", "LOGIN {token("bo")}") == "OK bo\n* ENDED ann declined gone in to Tórshavn"
    expect send("bo", "TRADE ann") == "OK\n* ASKING ann"
    expect send("bo", "CANCEL") == "OK\n* IDLE"
  })
}

test "a reason stays through all that leaves the standing alone" {
  var bench = Bench.with_offer()
  bench.add_release("ann", 1, "bo", 1)
  bench.send_all("ann", ["CANCEL later", "TRADE bo", "CANCEL never mind"])
  bench.send_all("bo", ["PLAN 80 120 50F1", "DROP 1"])
  expect bench.send("bo", "CANCEL why not") == "ERR no_offer"
  bench.sweep_on_day(400)
  expect bench.send("ann", "SAY bo hello") == "ERR no_chat"
  expect bench.status("bo") == "ENDED ann declined later"
}

test "a reason doesn't carry over to the next offer, which either skipper may decline"
    with scenarios {
  with_second_offer(() => {
    ann_declines("CANCEL later")
    for name in ["ann", "bo"] { send_all(name, ["SEEK"]) }
    expect standing_of("bo").starts_with("OFFER 3 WITH ann ")

    send_all("bo", ["CANCEL my turn to say no"])
    expect standing_of("ann") == "ENDED bo declined my turn to say no"
    expect standing_of("bo") == "ENDED ann declined"
  })
}

// Only an older relay can have saved such a reason.
test "a stranger's reason that is already saved stays" {
  var bench = Bench {}
  bench.state.set_standing("ann", :turned_down("bo", "buy my nets"))
  bench.send_all("ann", ["PLAN 80 120 41F2"])
  bench.sweep_on_day(1)
  expect bench.status("ann") == "ENDED bo declined buy my nets"
}
