import tasks
import server/scenarios { close, set_disk_fault, wait, write_bytes }
import ./bench { Bench }
import ./samples { anns_note, anns_offer, bos_note, bos_offer, level_note }
import ./scenes {
  anns_second_offer, ask_afresh, is_released_to_both, lodge_logbooks, reach_last_acceptance,
  receive, send, send_all, standing_of, with_second_offer, with_server,
}

// ## Accepting

test "notes can be read once both have accepted, and only by those two" {
  var bench = Bench.with_offer()
  expect bench.status("ann") == "{anns_offer} ACCEPTED nobody"
  expect bench.send("ann", "TRADE cy") == "ERR busy"

  bench.send_all("ann", ["ACCEPT 1", "ACCEPT 1"])
  expect bench.send("cy", "ACCEPT 1") == "ERR no_offer"
  expect bench.status("ann") == "{anns_offer} ACCEPTED you"
  expect bench.status("bo") == "{bos_offer} ACCEPTED them"
  for name in ["ann", "bo"] { expect bench.send(name, "READ 1") == "ERR no_trade" }

  bench.send_all("bo", ["ACCEPT 1", "ACCEPT 1"])
  expect bench.send("ann", "CANCEL") == "ERR no_offer"
  expect bench.send("ann", "TRADES")
    == "OK 1\n1 2027-03-01 WITH bo GIVE 224 NOTES 1 GET 208 AREAS 1"
  expect bench.send("ann", "READ 1") == "OK 1\nbo 41F2 90 2027-02-28 1200"
  expect bench.send("bo", "READ 1") == "OK 1\nann 50F0 100 2027-03-01 350"
  expect bench.send("cy", "READ 1") == "ERR no_trade"
}

test "an acceptance doesn't carry over to the next offer" {
  var bench = Bench.with_offer(accepted_by: ["ann"])
  bench.send_all(each("ann", "bo"), ["CANCEL"])
  expect bench.status("ann") == "ENDED bo declined"

  bench.ask_each_other("ann", "bo")
  expect bench.send("bo", "ACCEPT 1") == "ERR no_offer"
  bench.send_all("bo", ["ACCEPT 2"])
  expect bench.send("bo", "READ 2") == "ERR no_trade"
}

test "any change to notes or a plan ends the offer, and a refused one doesn't" {
  var bench = Bench.with_offer()
  expect bench.send("ann", "DROP 9") == "ERR no_note"
  bench.send_all("ann", ["ACCEPT 1"])

  change = each("PRIVATE 1", "DROP 1", "PLAN 10 20 01A0", "NOTE 41F2 90 2027-02-28 1200")
  bench.send_all(each("ann", "bo"), [change])
  expect bench.send("bo", "ACCEPT 1") == "ERR no_offer"
  expect bench.status("bo") == "ENDED ann changed"
}

test "sharing a shared note, or sending the same plan, still ends the offer" {
  var bench = Bench.with_offer(accepted_by: ["ann"], bo_has: level_note)
  expect bench.send("ann", each("SHARE 1", "PLAN 80 120 41F2 41F3")) == "OK"
  expect (bench.status("ann"), bench.status("bo")) == ("ENDED bo changed", "ENDED ann changed")
  expect bench.send("bo", "ACCEPT 1") == "ERR no_offer"
}

test "accepting a released trade again doesn't accept the next offer" with scenarios {
  with_second_offer(() => {
    send_all("bo", ["ACCEPT 2"])
    expect ask_afresh("ann", "ACCEPT 1") == "OK"
    expect standing_of("ann") == "{anns_second_offer} ACCEPTED them"
    expect ask_afresh("bo", "READ 2").starts_with("ERR no_trade ")
  })
}

test "an offer can't be accepted on another day" {
  var bench = Bench.with_offer(accepted_by: ["ann"])
  bench.today = time.Date { year: 2027, month: 3, day: 2 }
  expect bench.send("bo", "ACCEPT 1") == "ERR lapsed"
}

// ## What is offered

test "a traded note can't be sold again, whole or in pieces" {
  var bench = Bench.with_offer(accepted_by: ["ann", "bo"])
  bench.send_all("ann", ["DROP 1", "NOTE 50F0 100 2027-03-01 175", "NOTE 50F0 101 2027-03-01 175"])
  bench.send_all("bo", ["NOTE 41F3 90 2027-03-01 5", "NOTE 41F2 90 2027-03-01 5"])

  bench.ask_each_other("ann", "bo")
  expect bench.status("ann") == "ENDED bo uneven"
  expect bench.send("bo", "READ 1") == "OK 1\nann 50F0 100 2027-03-01 350"
}

test "a received note isn't offered to anyone else" {
  var bench = Bench.with_offer(accepted_by: ["ann", "bo"])
  bench.send_all("cy", [
    "PLAN 80 120 41F2",
    "NOTE 41F3 100 2027-03-01 0",
    "NOTE 41F4 100 2027-02-20 0",
  ])

  bench.ask_each_other("ann", "cy")
  expect bench.status("cy") == "ENDED ann uneven"
}

// Returns Bo's terms, and what Ann gets, when she has lodged these notes.
fn anns_trade(notes: [Text]) -> (Text, Text) {
  var bench = Bench {}
  bench.send_all("ann", ["PLAN 80 120 41F2"])
  bench.send_all("ann", notes)
  bench.send_all("bo", [
    "PLAN 80 120 50F0",
    "NOTE 41F2 90 2027-03-01 5",
    "NOTE 41F3 90 2027-03-01 6",
  ])
  bench.ask_each_other("ann", "bo")
  for name in ["ann", "bo"] { bench.send_all(name, ["ACCEPT 1"]) }
  (bench.send("bo", "TRADES"), bench.send("ann", "READ 1"))
}

test "lodging a note in pieces gets a skipper the same bundle, and the partner the same terms" {
  pieces = each<List<Text>>(
    ["NOTE 50F0 100 2027-03-01 175", "NOTE 50F0 100 2027-03-01 175"],
    ["NOTE 50F0 100 2027-03-01 1", "NOTE 50F0 101 2027-03-01 349"],
  )
  expect anns_trade(pieces) == anns_trade(["NOTE 50F0 100 2027-03-01 350"])
}

test "a fresher note doesn't stand in the way of an even trade for an earlier day's" {
  var bench = Bench {}
  bench.send_all("ann", [
    "PLAN 80 120 41F2",
    "NOTE 50F0 100 2027-02-25 350",
    "NOTE 50F0 100 2027-03-01 900",
  ])

  bench.send_all("bo", ["PLAN 80 120 50F0", "NOTE 41F2 90 2027-02-25 1200"])
  bench.ask_each_other("ann", "bo")
  expect bench.status("bo") == "OFFER 1 WITH ann GIVE 160 NOTES 1 GET 160 AREAS 1 ACCEPTED nobody"

  for name in ["ann", "bo"] { bench.send_all(name, ["ACCEPT 1"]) }
  expect bench.send("bo", "READ 1") == "OK 1\nann 50F0 100 2027-02-25 350"
}

// ## Races and failures

test "skippers who ask and accept at once make one trade" with scenarios {
  with_server(() => {
    lodge_logbooks(["ann", "bo"])
    simulate(only: [], () => {
      _ = tasks.all(() => send("ann", "TRADE bo"), () => send("bo", "TRADE ann"))
      _ = tasks.map(["ann", "bo"], name => send(name, "ACCEPT 1"))
    })

    expect is_released_to_both()
  })
}

test "when a change of mind races the last acceptance, exactly one of them wins" with scenarios {
  with_server(() => {
    reach_last_acceptance()
    second_thought = each("CANCEL", "CANCEL too small", "CANCEL a\tb", "PRIVATE 1")
    (anns, bos) = simulate(
      only: [],
      () => tasks.all(() => send("ann", second_thought), () => send("bo", "ACCEPT 1")),
    )
    is_released = is_released_to_both()
    expect anns.contains("* ENDED") == not is_released
    expect bos.contains("ERR no_offer") == not is_released
    expect bos.contains("ann {anns_note}") == is_released
  })
}

// This runs many times, with a crash, a power loss, a full disk or a failed sync at each step.
test "whatever fails, both get their bundles or neither does" with scenarios {
  with_server(() => {
    reach_last_acceptance()
    reply = simulate(() => send("bo", "ACCEPT 1"))

    // An ACCEPT with no answer may still be on its way to disk, and could land between the reads.
    if reply.is_empty() { wait(10s) }
    is_released = is_released_to_both()
    expect is_released or not (reply.starts_with("OK") or reply.contains("ann {anns_note}"))
  })
}

test "if a link drops while the release is being saved, neither reads early, and then both do"
    with scenarios {
  with_server(() => {
    reach_last_acceptance()
    set_disk_fault(:slow(2s))
    expect write_bytes("bo", "ACCEPT 1\n", 100ms).bytes().is_empty()
    close("bo")
    expect not is_released_to_both()

    wait(10s)
    expect receive("ann") == "* NOTE 1 bo {bos_note}\n* TRADED 1 WITH bo"
    expect is_released_to_both()
  })
}
