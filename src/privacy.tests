// What an offer does and doesn't give away about notes that haven't been released.
import server/scenarios
import ./bench { Bench }
import ./scenes { send, sign_in, with_server }

// Bo lodges a note at each of 24 depths, to see which of them Ann holds already.
fn bench_after_probing(secret_depth: Int) -> Bench {
  var bench = Bench {}
  bench.send_all("ann", [
    "PLAN 80 120 41F2",
    "NOTE 41F2 {secret_depth} 2027-03-01 900 private",
    "NOTE 50F0 100 2027-02-22 350",
  ])

  bench.send_all("bo", ["PLAN 80 120 50F0"])
  for depth in 90..=113 { bench.send_all("bo", ["NOTE 41F2 {depth} 2027-03-01 1"]) }
  bench.ask_each_other("ann", "bo")
  bench
}

test "the notes that an offer lists don't show which of them the partner holds" {
  depth = each(80..=120)
  var bench = bench_after_probing(depth)
  all_of_them = List.filled_by(24, i => "{i + 1}").join(",")
  terms = "WITH ann GIVE 112 NOTES {all_of_them} GET 112 AREAS 1"
  expect bench.status("bo") == "OFFER 1 {terms} ACCEPTED nobody"

  for name in ["ann", "bo"] { bench.send_all(name, ["ACCEPT 1"]) }
  expect bench.send("bo", "TRADES") == "OK 1\n1 2027-03-01 {terms}"
  expect not bench.send("ann", "READ 1").contains(" 41F2 {depth} ")
}

// Rule 1 in NOTES.md allows this. Both follow from valuing a note by what its receiver holds.
test "the price does show that the partner has news of an area, and confirms one guess at a haul" {
  var bench = Bench {}
  bench.send_all("ann", [
    "PLAN 80 120 41F2",
    "NOTE 50F0 100 2027-02-22 350",
    "NOTE 41F2 103 2027-03-01 900 private",
  ])
  guess = each(102, 103)
  bench.send_all("bo", ["PLAN 80 120 50F0", "NOTE 41F2 {guess} 2027-03-01 1"])
  bench.ask_each_other("ann", "bo")
  expect bench.status("bo")
    == if guess == 103 {
      "ENDED ann uneven"
    } else {
      "OFFER 1 WITH ann GIVE 112 NOTES 1 GET 112 AREAS 1 ACCEPTED nobody"
    }
}

// Ann has a shared note at that depth, and Bo has one to pay with.
fn bench_with_shared_note(depth: Int, payment_date: Str) -> Bench {
  var bench = Bench {}
  bench.send_all("ann", ["PLAN 80 120 41F2", "NOTE 50F0 {depth} 2027-03-01 900"])
  bench.send_all("bo", ["PLAN 80 120 50F0", "NOTE 41F2 90 {payment_date} 1"])
  bench
}

// Rule 1 allows these two as well. Neither needs the offer's numbers.
test "moving a plan's depths finds a shared note's exact depth in six requests" {
  depth = each(80..=120)
  var bench = bench_with_shared_note(depth, "2027-03-01"), low = 80, high = 120
  for _ in 0..6 {
    middle = (low + high) / 2
    bench.send_all("bo", ["PLAN 1 {middle} 50F0"])
    bench.ask_each_other("ann", "bo")
    if bench.send("bo", "CANCEL") == "OK" { high = middle } else { low = middle + 1 }
  }

  expect (low, high) == (depth, depth)
}

test "one request shows whether a shared note is at any of 24 depths" {
  depth = each(80..=120)
  var bench = bench_with_shared_note(depth, "2027-02-22")
  for guess in 90..=113 {
    bench.send_all("bo", ["NOTE 50F0 {guess} 2027-03-01 1 private"])
  }

  bench.ask_each_other("ann", "bo")
  expect (bench.status("bo") == "ENDED ann uneven") == (90 <= depth <= 113)
}

// All that Bo is sent while he tries each command, when Ann has this private note.
fn bos_transcript(secret: Str) -> Text {
  var transcript = ""
  with_server(() => {
    for name in ["ann", "bo"] { sign_in(name) }
    notes = "NOTE {secret} private\nNOTE 50F0 100 2027-02-22 350"
    expect send("ann", "PLAN 80 120 41F2\n{notes}\nTRADE bo") == "OK\nOK 1\nOK 2\nOK\n* ASKING bo"
    for line in [
      "PLAN 80 120 50F0",
      "NOTE 41F2 90 2027-03-01 1",
      "NOTE 41F2 91 2027-03-01 2",
      "NOTE 41F2 92 2027-03-01 3 private",
      "SHARE 3",
      "DROP 4",
      "TRADE ann",
      "STATUS",
      "ACCEPT 1",
      "READ 1",
      "SAY ann hello",
      "NOTES",
    ] {
      transcript.add("{send("bo", line)}\n")
    }

    _ = send("ann", "ACCEPT 1")
    transcript.add(send("bo", "TRADES\nREAD 1\nCHAT ann"))
  })

  transcript
}

test "a partner who lodges a note at each of several depths can't tell which is a private note's"
    with scenarios {
  transcript =
    bos_transcript(each("41F2 90 2027-03-01 1", "41F2 92 2027-03-01 0", "41F2 117 2027-03-01 9000"))
  terms = "WITH ann GIVE 112 NOTES 1,2,3 GET 112 AREAS 1"
  expect transcript == """
    * ASKED ann
    OK
    OK 1
    OK 2
    OK 3
    OK
    ERR no_note you have no note with that number
    OK
    * OFFER 1 {terms} ACCEPTED nobody
    OK 1
    OFFER 1 {terms} ACCEPTED nobody
    OK
    * OFFER 1 {terms} ACCEPTED you
    ERR no_trade no trade with that number has been released to you
    ERR no_chat a chat opens when a trade with that skipper is released
    OK 3
    1 41F2 90 2027-03-01 1 shared
    2 41F2 91 2027-03-01 2 shared
    3 41F2 92 2027-03-01 3 shared
    * NOTE 1 ann 50F0 100 2027-02-22 350
    * TRADED 1 WITH ann
    OK 1
    1 2027-03-01 {terms}
    OK 1
    ann 50F0 100 2027-02-22 350
    OK 0
    """
}
