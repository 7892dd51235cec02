import tasks
import server/scenarios { close, power_loss, send_sigterm, start, wait }
import ./bench { Bench }
import ./main { run_relay }
import ./samples { anns_note, anns_offer, bos_note, bos_offer, four_skippers, new_offer }
import ./scenes {
  ask_afresh, lodge_logbooks, receive, restart_with, seek_in_vain, send, send_all, standing_of,
  token, tokens_for,
}

test "a SEEK replaces a request, and CANCEL or TRADE ends it" {
  var bench = Bench.with_logbooks()
  bench.send_all("ann", ["TRADE bo", "seek"])
  expect (bench.status("ann"), bench.status("bo")) == ("SEEKING", "IDLE")

  (line, standing) = each(("CANCEL", "IDLE"), ("TRADE cy", "ASKING cy"))
  bench.send_all("ann", [line])
  expect bench.status("ann") == standing
}

test "a SEEK never lapses, and outlasts a change of notes or plan" {
  var bench = Bench.with_logbooks()
  bench.send_all("ann", ["SEEK", "PRIVATE 1", "NOTE 50F1 90 2027-03-01 5", "PLAN 1 2 01A0"])
  bench.sweep_on_day(400)
  expect bench.status("ann") == "SEEKING"
}

test "a SEEK needs good names, a plan, no open offer and room, in that order" {
  var bench = Bench {}
  bench.add_release("ann", 1, "cy", 5_000)
  for (line, reason) in [
    ("SEEK zed bo", "usage"),
    ("SEEK EXCEPT bo Cy", "no_skipper"),
    ("SEEK EXCEPT bo ann", "yourself"),
    ("SEEK EXCEPT bo bo", "no_plan"),
  ] {
    expect bench.send("ann", line) == "ERR {reason}"
  }

  bench = Bench.with_logbooks()
  bench.send_all("ann", ["TRADE bo"])
  bench.send_all("bo", ["TRADE ann"])
  count = each(4_999, 5_000)
  bench.add_release("ann", 1, "cy", count)
  expect bench.send("ann", "SEEK") == "ERR busy"

  bench.send_all("ann", ["CANCEL"])
  expect (bench.send("ann", "SEEK"), bench.status("ann"))
    == if count == 5_000 { ("ERR trades_full", "ENDED bo declined") } else { ("OK", "SEEKING") }
}

test "a tie goes to the first name, whoever was seeking first" {
  var bench = Bench.with_logbooks()
  bench.send_all("bo", ["NOTE 41F2 100 2027-03-01 1200"])
  for name in each(["bo", "cy", "di", "ann"], ["di", "cy", "bo", "ann"]) {
    bench.send_all(name, ["SEEK"])
  }

  expect bench.status("ann") == new_offer(1, "bo")
}

test "a capital letter comes first in a tie" {
  tries = ["bo", "Cy", "al"].map(partner => Try { partner, worth: 224 })
  expect best_partner(tries) == "Cy"
}

test "the smaller bundle decides, whichever of the two it is" {
  var bench = Bench.with_logbooks()
  bench.send_all("ann", ["NOTE 60F0 100 2027-02-28 1"])

  // With Bo she would give 208 for 208, and with Cy either 208 for 224 or 224 for 208.
  bench.send_all("bo", ["PLAN 80 120 60F0", "SEEK"])
  bench.send_all(
    "cy",
    each<List<Text>>(["PLAN 80 120 60F0"], ["DROP 1", "NOTE 41F2 100 2027-02-28 1"]),
  )
  for name in ["cy", "ann"] { bench.send_all(name, ["SEEK"]) }
  expect bench.status("bo") == new_offer(1, "ann", 208, 208)
}

test "a SEEK tries those who are asking for its sender, and not those who ask for others" {
  var bench = Bench.with_logbooks()
  bench.send_all("bo", ["TRADE ann"])
  bench.send_all("cy", ["TRADE di"])
  bench.send_all("ann", ["SEEK"])
  expect (bench.status("ann"), bench.status("cy")) == (new_offer(1, "bo", gets: 208), "ASKING di")
}

test "a pair is passed over once either holds 1,000 notes from the other" {
  var bench = Bench.with_logbooks()
  count = each(999, 1_000)
  bench.add_release("ann", 50, "bo", count)
  [first, second] = each(["ann", "bo"], ["bo", "ann"])
  for name in [first, second] { bench.send_all(name, ["SEEK"]) }
  expect bench.status("ann")
    == if count == 1_000 { "SEEKING" } else { new_offer(2, "bo", gets: 208) }
}

// After this, Di has an even trade of 224 with Ann.
const dis_second_attempt: List<Text> = ["DROP 1", "NOTE 41F2 100 2027-03-01 7", "PLAN 80 120 50F0"]

test "a miss ends a request by name, and an even trade that isn't the best leaves it" {
  var bench = Bench.with_logbooks()
  for name in ["di", "bo"] { bench.send_all(name, ["TRADE ann"]) }
  for name in ["cy", "ann"] { bench.send_all(name, ["SEEK"]) }
  expect bench.status("ann") == "{new_offer(1, "cy")}; ASKED bo"
  expect (bench.status("di"), bench.status("bo")) == ("ENDED ann uneven", "ASKING ann")
}

test "a miss counts against both SEEKs, until each has been replaced" {
  var bench = Bench.with_logbooks()
  for name in each(["di", "ann"], ["ann", "di"]) { bench.send_all(name, ["SEEK"]) }
  bench.send_all("di", dis_second_attempt)
  bench.sweep_on_day(0)

  [first, second] = each(["di", "ann"], ["ann", "di"])
  bench.send_all(first, ["SEEK", "SEEK", "CANCEL", "SEEK"])
  expect (bench.status("ann"), bench.status("di")) == ("SEEKING", "SEEKING")
  bench.send_all(second, ["SEEK"])
  expect bench.status("ann") == new_offer(1, "di")
}

test "a miss counts against a seeker even if the sender gets an offer with someone else" {
  var bench = Bench.with_logbooks()
  for name in ["di", "cy", "ann"] { bench.send_all(name, ["SEEK"]) }
  bench.send_all("di", dis_second_attempt)
  bench.send_all("ann", ["CANCEL", "SEEK"])
  expect (bench.status("ann"), bench.status("di")) == ("SEEKING", "SEEKING")
}

test "the sweep forgets the misses of a SEEK that has ended, and no others" {
  var bench = Bench.with_logbooks()
  for name in ["di", "ann"] { bench.send_all(name, ["SEEK"]) }
  bench.send_all("di", ["CANCEL"])
  bench.sweep_on_day(400)
  expect bench.state.bars.all().keys() == [("ann", "di")]
}

test "a TRADE that misses a seeker can't be tried again with other notes" {
  var bench = Bench.with_logbooks()
  bench.send_all("ann", ["SEEK"])
  bench.send_all("di", ["TRADE ann"])
  bench.send_all("di", dis_second_attempt)
  bench.send_all("di", ["SEEK", "TRADE ann", "TRADE ann"])
  expect (bench.status("ann"), bench.status("di")) == ("SEEKING; ASKED di", "ASKING ann")

  // Once she asks for Di by name, they trade as any two do.
  bench.send_all("ann", ["TRADE di"])
  expect bench.status("ann") == new_offer(1, "di")
}

test "a TRADE replaces its sender's SEEK, and that SEEK's misses with it" {
  var bench = Bench.with_logbooks()
  for name in ["di", "ann", "ann"] { bench.send_all(name, ["SEEK"]) }
  bench.send_all("di", ["TRADE ann"])
  expect (bench.status("ann"), bench.status("di")) == ("SEEKING", "ENDED ann uneven")
}

test "a seeker who holds 1,000 notes from a partner is never tried with them" {
  var bench = Bench.with_logbooks()
  bench.add_release("ann", 50, "bo", 1_000)
  for name in ["ann", "bo"] { bench.send_all(name, ["SEEK"]) }
  expect (bench.status("ann"), bench.status("bo")) == ("SEEKING", "SEEKING")
  expect bench.send("ann", "TRADE bo") == "ERR partner_full"

  for (name, line) in [("bo", "TRADE ann"), ("ann", "SEEK")] {
    bench.send_all(name, [line])
    expect (bench.status("ann"), bench.status("bo")) == ("SEEKING; ASKED bo", "ASKING ann")
  }

  bench.send_all("cy", ["SEEK"])
  expect bench.status("cy") == new_offer(2, "ann")
}

test "being passed over is no miss, and repeating the TRADE tries nobody" {
  var bench = Bench.with_logbooks()
  bench.add_release("ann", 50, "bo", 1_000)
  bench.send_all("ann", ["SEEK"])
  bench.send_all("bo", ["TRADE ann"])
  bench.sweep_on_day(31)
  bench.send_all("ann", ["NOTE 50F0 100 2027-04-01 1"])
  bench.send_all("bo", ["NOTE 41F2 100 2027-04-01 1", "TRADE ann"])
  expect bench.status("bo") == "ASKING ann"

  bench.send_all("bo", ["CANCEL", "TRADE ann"])
  expect bench.status("bo").starts_with("OFFER 2 WITH ann ")
}

test "an exception holds whoever asks, and a refused SEEK leaves it" {
  var bench = Bench.with_logbooks()
  for (name, line) in [("cy", "SEEK"), ("ann", "seek except cy"), ("cy", "SEEK")] {
    bench.send_all(name, [line])
  }

  expect (bench.status("ann"), bench.status("cy")) == ("SEEKING", "SEEKING")
  for (line, reason) in [
    ("SEEK bo", "usage"),
    ("SEEK EXCEPT", "usage"),
    ("SEEK EXCEPT ann zed", "no_skipper"),
    ("SEEK EXCEPT ann", "yourself"),
  ] {
    expect bench.send("ann", line) == "ERR {reason}"
  }

  bench.send_all("cy", ["TRADE ann"])
  expect bench.status("cy") == "ASKING ann"
  bench.send_all("bo", ["SEEK"])
  expect bench.status("bo") == new_offer(1, "ann", gives: 208)
}

test "an exception is no miss, and ends with its SEEK" {
  var bench = Bench.with_logbooks()
  bench.send_all("cy", [each("SEEK", "TRADE ann")])
  bench.send_all("ann", ["SEEK EXCEPT di cy", each("SEEK", "SEEK EXCEPT bo", "TRADE cy")])
  expect bench.status("ann") == new_offer(1, "cy")
}

// ## News, restarts, races and failures

// Each is signed in, and has lodged their plan and note.
fn with_four_skippers(scene: fn()) {
  run_relay(tokens_for(four_skippers), () => {
    lodge_logbooks(four_skippers)
    scene()
  })
}

test "each SEEK is announced to its sender alone, and lasts until their token is removed"
    with scenarios {
  with_four_skippers(() => {
    for name in ["bo", "cy", "cy"] { seek_in_vain(name) }
    for name in four_skippers { expect receive(name) == "" }

    close("bo")
    restart_with(["ann", "bo", "di"])
    expect send("bo", "LOGIN {token("bo")}") == "OK bo\n* SEEKING"
    expect ask_afresh("ann", "SEEK\nSTATUS") == "OK\nOK 1\n{anns_offer} ACCEPTED nobody"
    restart_with(four_skippers)
    expect ask_afresh("cy", "STATUS") == "OK 1\nIDLE"
  })
}

test "two seekers get an ordinary offer, which uses up both requests" with scenarios {
  with_four_skippers(() => {
    seek_in_vain("bo")
    expect send("ann", "STATUS") == "OK 1\nIDLE"
    expect send("ann", "SEEK") == "OK\n* {anns_offer} ACCEPTED nobody"
    expect send("ann", "SEEK").starts_with("ERR busy ")
    expect receive("bo") == "* {bos_offer} ACCEPTED nobody"

    expect send("ann", "ACCEPT 1") == "OK\n* {anns_offer} ACCEPTED you"
    expect send("bo", "ACCEPT 1").ends_with("OK\n* NOTE 1 ann {anns_note}\n* TRADED 1 WITH ann")
    expect receive("ann") == "* NOTE 1 bo {bos_note}\n* TRADED 1 WITH bo"

    seek_in_vain("cy")
    expect send("cy", "CANCEL") == "OK\n* IDLE"
  })
}

test "a SEEK takes the best partner, and the others hear nothing and can be tried again"
    with scenarios {
  with_four_skippers(() => {
    for name in ["bo", "cy", "di"] { seek_in_vain(name) }
    expect send("ann", "SEEK") == "OK\n* {new_offer(1, "cy")}"
    for name in ["bo", "di"] { expect receive(name) == "" }

    expect send("ann", "CANCEL") == "OK\n* ENDED cy declined"
    expect standing_of("cy") == "ENDED ann declined"
    expect send("ann", "SEEK")
      == "OK\n* OFFER 2 WITH bo GIVE 224 NOTES 1 GET 208 AREAS 1 ACCEPTED nobody"
  })
}

test "a miss outlasts a restart, and only the seeker's own new SEEK clears it" with scenarios {
  with_four_skippers(() => {
    for name in ["di", "ann"] { seek_in_vain(name) }
    expect send("di", "NOTE 41F2 100 2027-03-01 7\nPLAN 80 120 50F0") == "OK 2\nOK"
    seek_in_vain("di")
    expect standing_of("ann") == "SEEKING"

    if each(true, false) { power_loss() } else { send_sigterm() }
    start([])
    expect ask_afresh("di", "TRADE ann\nSTATUS") == "OK\nOK 1\nASKING ann"
    expect ask_afresh("ann", "STATUS") == "OK 2\nSEEKING\nASKED di"
    send_all("ann", ["SEEK"])
    expect standing_of("di") == "OFFER 1 WITH ann GIVE 224 NOTES 2 GET 224 AREAS 1 ACCEPTED nobody"
  })
}

test "a TRADE for a seeker tries the two at once, and a miss is no news to the seeker"
    with scenarios {
  with_four_skippers(() => {
    seek_in_vain("ann")
    expect send("di", "TRADE ann") == "OK\n* ENDED ann uneven"
    expect receive("ann") == ""
    expect send("di", "TRADE ann") == "OK\n* ASKING ann"
    expect receive("ann") == "* ASKED di"
    expect send("di", "TRADE ann") == "OK"

    expect send("bo", "TRADE ann") == "OK\n* {bos_offer} ACCEPTED nobody"
    expect receive("ann") == "* {anns_offer} ACCEPTED nobody"
    expect standing_of("di") == "ASKING ann"
  })
}

test "when two skippers go for one seeker at once, just one of them gets an offer" with scenarios {
  with_four_skippers(() => {
    seek_in_vain("ann")
    (line, waiting) = each(("SEEK", "SEEKING"), ("TRADE ann", "ASKING ann"))
    simulate(only: [], () => { _ = tasks.map(["bo", "cy"], name => send(name, line)) })

    standings = ["ann", "bo", "cy"].map(name => standing_of(name))
    expect standings == ["{anns_offer} ACCEPTED nobody", "{bos_offer} ACCEPTED nobody", waiting]
      or standings == [new_offer(1, "cy"), waiting, new_offer(1, "ann")]
  })
}

test "whatever fails, a skipper who learns of a miss can't try that SEEK again" with scenarios {
  with_four_skippers(() => {
    seek_in_vain("ann")
    reply = simulate(() => send("di", "TRADE ann"))

    // A TRADE with no answer may still be on its way to disk.
    if reply.is_empty() { wait(10s) }
    has_missed = standing_of("di") == "ENDED ann uneven"
    expect has_missed or not reply.starts_with("OK")

    send_all("di", ["NOTE 41F2 100 2027-03-01 7", "PLAN 80 120 50F0", "TRADE ann"])
    expect standing_of("ann") == if has_missed { "SEEKING" } else { new_offer(1, "di") }
  })
}

test "an exception isn't announced, and outlasts the excepted skipper's token" with scenarios {
  with_four_skippers(() => {
    expect send("ann", "SEEK EXCEPT cy") == "OK\n* SEEKING"
    expect receive("cy") == ""

    restart_with(["ann", "bo"])
    expect ask_afresh("ann", "SEEK EXCEPT cy").starts_with("ERR no_skipper ")
    restart_with(four_skippers)
    expect ask_afresh("cy", "SEEK\nSTATUS") == "OK\nOK 1\nSEEKING"
  })
}
