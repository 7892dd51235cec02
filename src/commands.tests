import server/scenarios { power_loss, set_disk_fault, start }
import ./bench { Bench }
import ./samples { level_note }
import ./scenes { send, sign_in, token, with_server }

test "a refused line is told why" {
  var bench = Bench {}
  for (line, reason) in [
    ("", "unknown"),
    ("HAUL", "unknown"),
    ("NOTES 1", "usage"),
    ("NOTE 41F2 90 2027-03-01", "usage"),
    ("NOTE 41F2 90 2027-03-01 350 privat", "usage"),
    ("NOTE 41I2 90 2027-03-01 350", "area"),
    ("NOTE 41F2 0 2027-03-01 350", "depth"),
    ("NOTE 41F2 11001 2027-03-01 350", "depth"),
    ("NOTE 41F2 90 2027-02-29 350", "date"),
    ("NOTE 41F2 90 2027-03-01 -1", "cod"),
    ("NOTE 41F2 90 2027-03-01 99999999999999999999", "cod"),
    ("NOTE 41F2 90 2027-03-02 350", "future"),
    ("NOTE 41F2 90 2027-01-29 350", "too_old"),
    ("PRIVATE one", "usage"),
    ("PRIVATE 1", "no_note"),
    ("SHARE 1", "no_note"),
    ("DROP 1", "no_note"),
    ("PLAN", "no_plan"),
    ("PLAN 80 120", "usage"),
    ("PLAN 120 80 41F2", "plan"),
    ("PLAN 80 120 41F2 dogger", "area"),
  ] {
    expect bench.send("ann", line) == "ERR {reason}"
  }

  expect bench.send("ann", "NOTES") == "OK 0"
}

test "notes are numbered and listed for each skipper" {
  var bench = Bench {}
  expect bench.send("ann", "NOTE 41F2 90 2027-03-01 350") == "OK 1"
  expect bench.send("anna", "NOTE 43F1 70 2027-03-01 10") == "OK 1"
  expect bench.send("ann", " note  42f2 110 2027-02-27 0 PRIVATE") == "OK 2"
  expect bench.send("ann", "NOTES")
    == "OK 2\n1 41F2 90 2027-03-01 350 shared\n2 42F2 110 2027-02-27 0 private"
}

test "a note may be at the limit of each of its ranges" {
  var bench = Bench.with_offer(bo_has: level_note)
  expect bench.send("cy", "NOTE 99M8 11000 2027-01-30 1000000") == "OK 1"
  expect bench.send("cy", "NOTE 01A0 1 2027-03-01 0") == "OK 2"
  expect bench.send("cy", "NOTE 41F2 100 2027-03-01 1000001") == "ERR cod"
  expect bench.send("cy", "NOTES")
    == "OK 2\n1 99M8 11000 2027-01-30 1000000 shared\n2 01A0 1 2027-03-01 0 shared"
}

test "a skipper may lodge 1,000 notes" {
  var bench = Bench {}
  for id in 1..=1_000 {
    expect bench.send("ann", "NOTE {10 + id % 50}F2 90 2027-03-01 1") == "OK {id}"
  }

  expect bench.send("ann", "NOTE 99F2 90 2027-03-01 1") == "ERR notes_full"
  expect bench.send("bo", "NOTE 99F2 90 2027-03-01 1") == "OK 1"
}

test "a skipper may lodge 24 notes for one area and day" {
  var bench = Bench {}
  for depth in 1..=24 { bench.send_all("ann", ["NOTE 41F2 {depth} 2027-03-01 1"]) }
  expect bench.send("ann", "NOTE 41F2 90 2027-03-01 1") == "ERR day_full"
  bench.send_all("ann", ["NOTE 41F2 90 2027-02-28 1", "NOTE 41F3 90 2027-03-01 1"])
}

test "only its author can mark or drop a note, and its number isn't used again" {
  var bench = Bench {}
  bench.send_all("ann", ["NOTE 41F2 90 2027-03-01 350 private", "NOTE 42F2 90 2027-03-01 20"])
  for line in ["SHARE 1", "PRIVATE 2", "DROP 2"] { expect bench.send("bo", line) == "ERR no_note" }

  bench.send_all("ann", ["SHARE 1", "PRIVATE 2"])
  expect bench.send("ann", "NOTES")
    == "OK 2\n1 41F2 90 2027-03-01 350 shared\n2 42F2 90 2027-03-01 20 private"

  expect bench.send("ann", "DROP 2") == "OK"
  expect bench.send("ann", "NOTES") == "OK 1\n1 41F2 90 2027-03-01 350 shared"
  expect bench.send("ann", "NOTE 42F2 90 2027-03-01 25") == "OK 3"
}

test "HELP lists the commands" {
  var bench = Bench {}
  usage = each("DROP note", "SEEK [EXCEPT skipper...]", "CANCEL [reason]")
  expect bench.send("ann", "help").lines().has(usage)
}

test "a plan of up to 16 areas replaces the last one" {
  var bench = Bench {}
  expect bench.send("ann", "PLAN 80 120{" 41F2".repeat(17)}") == "ERR plan"
  bench.send_all("ann", ["PLAN 80 120{" 41F2".repeat(16)}", "PLAN 60 60 43f1 44F1"])
  expect bench.send("ann", "PLAN") == "OK 60 60 43F1 44F1"
  expect bench.send("bo", "PLAN") == "ERR no_plan"
}

const sample_lines: List<Text> = [
  "NOTE 41F2 90 2027-03-01 350 private",
  "SHARE 1",
  "DROP 1",
  "PLAN 80 120 41F2 50F0",
  "TRADE bo",
  "SEEK EXCEPT bo cy",
  "ACCEPT 1",
  "CANCEL not today",
  "READ 1",
  "SAY bo Thanks, skipper",
  "CHAT bo",
]

test "a line with any text in any place gets a well-formed reply" (
  place: u8,
  removed: u8,
  added: Text,
) {
  var bench = Bench {}
  bench.send_all("ann", ["PLAN 80 120 41F2", "NOTE 50F0 100 2027-03-01 350"])
  for sample in sample_lines {
    start = Int(place) % (sample.size + 1)
    end = min(start + Int(removed) % 8, sample.size)
    line = "{sample[..start]}{added}{sample[end..]}"
    reply = bench.send("ann", line).lines()
    expect reply.size == 1 or reply[0] == "OK {reply.size - 1}"
    expect reply[0].cut(' ').0 is "OK" | "ERR"
  }
}

test "a skipper's notes are their own, and outlast a power failure" with scenarios {
  with_server(() => {
    sign_in("ann")
    expect send("ann", "NOTE 41F2 90 2027-03-01 350") == "OK 1"

    power_loss()
    start([])
    expect send("later", "LOGIN {token("ann")}") == "OK ann"
    expect send("later", "NOTES") == "OK 1\n1 41F2 90 2027-03-01 350 shared"
    sign_in("bo")
    expect send("bo", "NOTES") == "OK 0"
  })
}

test "a note that can't be saved is refused" with scenarios {
  with_server(() => {
    sign_in("ann")
    set_disk_fault(:full)
    expect send("ann", "NOTE 41F2 90 2027-03-01 350").starts_with("ERR unsaved ")
    expect send("ann", "NOTES") == "OK 0"
  })
}
