import ./bench { Bench }
import ./samples { anns_offer, bos_offer }

test "a request needs a plan and a partner, and can be withdrawn" {
  var bench = Bench {}
  expect bench.send("ann", "TRADE bo") == "ERR no_plan"
  bench.send_all("ann", ["PLAN 80 120 41F2"])
  expect bench.send("ann", "TRADE dee") == "ERR no_skipper"
  expect bench.send("ann", "TRADE ann") == "ERR yourself"

  bench.send_all("ann", ["TRADE cy", "TRADE bo"])
  expect bench.status("ann") == "ASKING bo"
  expect bench.status("bo") == "IDLE; ASKED ann"
  expect bench.status("cy") == "IDLE"

  expect bench.send("ann", "CANCEL") == "OK"
  expect bench.status("bo") == "IDLE"
  expect bench.send("ann", "CANCEL") == "ERR no_offer"
}

test "notes can be read once both have accepted, and only by those two" {
  var bench = Bench.with_offer()
  expect bench.status("ann") == "{anns_offer} ACCEPTED nobody"
  expect bench.send("ann", "TRADE cy") == "ERR busy"

  bench.send_all("ann", ["ACCEPT 1", "ACCEPT 1"])
  expect bench.send("cy", "ACCEPT 1") == "ERR no_offer"
  expect bench.status("ann") == "{anns_offer} ACCEPTED you"
  expect bench.status("bo") == "{bos_offer} ACCEPTED them"
  for name in ["ann", "bo"] { expect bench.send(name, "READ 1") == "ERR no_trade" }

  bench.send_all("bo", ["ACCEPT 1", "ACCEPT 1"])
  expect bench.send("ann", "CANCEL") == "ERR no_offer"
  expect bench.send("ann", "TRADES")
    == "OK 1\n1 2027-03-01 WITH bo GIVE 224 NOTES 1 GET 208 AREAS 1"
  expect bench.send("ann", "READ 1") == "OK 1\nbo 41F2 90 2027-02-28 1200"
  expect bench.send("bo", "READ 1") == "OK 1\nann 50F0 100 2027-03-01 350"
  expect bench.send("cy", "READ 1") == "ERR no_trade"
}

test "an acceptance doesn't carry over to the next offer" {
  var bench = Bench.with_offer(accepted_by: ["ann"])
  bench.send_all(each("ann", "bo"), ["CANCEL"])
  expect bench.status("ann") == "ENDED bo declined"

  bench.ask_each_other("ann", "bo")
  expect bench.send("bo", "ACCEPT 1") == "ERR no_offer"
  bench.send_all("bo", ["ACCEPT 2"])
  expect bench.send("bo", "READ 2") == "ERR no_trade"
}

test "any change to notes or a plan ends the offer, and a refused one doesn't" {
  var bench = Bench.with_offer()
  expect bench.send("ann", "DROP 9") == "ERR no_note"
  bench.send_all("ann", ["ACCEPT 1"])

  change = each("PRIVATE 1", "DROP 1", "PLAN 10 20 01A0", "NOTE 41F2 90 2027-02-28 1200")
  bench.send_all(each("ann", "bo"), [change])
  expect bench.send("bo", "ACCEPT 1") == "ERR no_offer"
  expect bench.status("bo") == "ENDED ann changed"
}

test "an offer can't be accepted on another day" {
  var bench = Bench.with_offer(accepted_by: ["ann"])
  bench.today = time.Date { year: 2027, month: 3, day: 2 }
  expect bench.send("bo", "ACCEPT 1") == "ERR lapsed"
}

test "a traded note can't be sold again, whole or in pieces" {
  var bench = Bench.with_offer(accepted_by: ["ann", "bo"])
  bench.send_all("ann", ["DROP 1", "NOTE 50F0 100 2027-03-01 175", "NOTE 50F0 101 2027-03-01 175"])
  bench.send_all("bo", ["NOTE 41F3 90 2027-03-01 5", "NOTE 41F2 90 2027-03-01 5"])

  bench.ask_each_other("ann", "bo")
  expect bench.status("ann") == "ENDED bo uneven"
  expect bench.send("bo", "READ 1") == "OK 1\nann 50F0 100 2027-03-01 350"
}

test "a received note isn't offered to anyone else" {
  var bench = Bench.with_offer(accepted_by: ["ann", "bo"])
  bench.send_all("cy", [
    "PLAN 80 120 41F2",
    "NOTE 41F3 100 2027-03-01 0",
    "NOTE 41F4 100 2027-02-20 0",
  ])

  bench.ask_each_other("ann", "cy")
  expect bench.status("cy") == "ENDED ann uneven"
}

test "a skipper who has received 5,000 notes can't ask for more" {
  var bench = Bench {}
  bench.send_all("ann", ["PLAN 80 120 41F2"])
  count = each(4_999, 5_000)
  bench.add_release("ann", 1, "bo", count)

  expect (bench.send("ann", "TRADE cy"), bench.send("ann", "TRADE bo"))
    == if count == 5_000 {
      ("ERR trades_full", "ERR trades_full")
    } else {
      ("OK", "ERR partner_full")
    }
}

test "the thousandth note from a partner stops requests for them, and for nobody else" {
  var bench = Bench.with_offer()
  bench.send_all("ann", ["CANCEL"])
  bench.add_release("ann", 1, "bo", 999)
  bench.add_release("ann", 1, "cy", 960)
  bench.ask_each_other("ann", "bo")
  for name in ["ann", "bo"] { bench.send_all(name, ["ACCEPT 4"]) }
  expect bench.send("ann", "READ 4") == "OK 1\nbo 41F2 90 2027-02-28 1200"

  expect bench.send("ann", "TRADE bo") == "ERR partner_full"
  expect bench.send("ann", "TRADE cy") == "OK"
}

test "a partner's notes count until their trades are deleted" {
  var bench = Bench {}
  bench.send_all("ann", ["PLAN 80 120 41F2"])
  for count in [960, 40] { bench.add_release("ann", 1, "bo", count) }

  bench.sweep_on_day(30)
  expect bench.send("ann", "TRADE bo") == "ERR partner_full"
  bench.sweep_on_day(31)
  expect bench.send("ann", "TRADE bo") == "OK"
}

test "partner_full comes after TRADE's other refusals" {
  var bench = Bench {}
  bench.add_release("ann", 1, "cy", 1_000)
  expect bench.send("ann", "TRADE cy") == "ERR no_plan"

  bench = Bench.with_offer()
  bench.add_release("ann", 1, "cy", 1_000)
  expect bench.send("ann", "TRADE cy") == "ERR busy"
}

// Only a relay from before the limit can have saved such a request.
test "a request that is already over a partner's share stays, but is refused if it's repeated" {
  var bench = Bench {}
  bench.send_all("ann", ["PLAN 80 120 41F2", "TRADE bo"])
  bench.add_release("ann", 1, "bo", 1_000)
  expect bench.send("ann", "TRADE bo") == "ERR partner_full"
  expect bench.status("ann") == "ASKING bo"
}

// After some days, two skippers ask each other, and trade if both requests are taken. A bundle can
// be as large as a logbook.
type Boat = ann | bo | cy
type BundleSize = Int where 1 <= it <= 1_000
type Days = Int where 0 <= it <= 31
data Meeting { after: Days, first: Boat, gives: BundleSize, second: Boat, gets: BundleSize }
type Meetings = List<Meeting> where it.size <= 12

data Receipt { day: Int, giver: Boat, receiver: Boat, count: Int }

test "each partner has their own share of a skipper's room, whatever the others send" (
  meetings: Meetings,
) {
  var bench = Bench {}, day = 0, receipts = List<Receipt>()
  for boat in Boat.all { bench.send_all(boat.name, ["PLAN 80 120 41F2"]) }

  for Meeting { after, first, gives, second, gets } in meetings {
    day += after
    bench.sweep_on_day(day)
    receipts.retain(receipt => day - receipt.day <= 30)

    if bench.send(first.name, "TRADE {second.name}") == "OK"
        and bench.send(second.name, "TRADE {first.name}") == "OK" {
      bench.add_release(first.name, gives, second.name, gets)
      receipts.push(Receipt { day, giver: first, receiver: second, count: gives })
      receipts.push(Receipt { day, giver: second, receiver: first, count: gets })
    }

    for boat in Boat.all {
      for partner in Boat.all.filter(other => other != boat) {
        held =
          receipts.filter(it => it.giver == partner and it.receiver == boat).sum(it => it.count)
        expect held < 2_000
        expect bench.send(boat.name, "TRADE {partner.name}")
          == if held < 1_000 { "OK" } else { "ERR partner_full" }
      }
    }
  }
}

// Bo lodges a note at each of 24 depths, to see which of them Ann holds already.
fn bench_after_probing(secret_depth: Int) -> Bench {
  var bench = Bench {}
  bench.send_all("ann", [
    "PLAN 80 120 41F2",
    "NOTE 41F2 {secret_depth} 2027-03-01 900 private",
    "NOTE 50F0 100 2027-02-22 350",
  ])

  bench.send_all("bo", ["PLAN 80 120 50F0"])
  for depth in 90..=113 { bench.send_all("bo", ["NOTE 41F2 {depth} 2027-03-01 1"]) }
  bench.ask_each_other("ann", "bo")
  bench
}

test "the notes that an offer lists don't show which of them the partner holds" {
  depth = each(80..=120)
  var bench = bench_after_probing(depth)
  all_of_them = List.filled_by(24, i => "{i + 1}").join(",")
  terms = "WITH ann GIVE 112 NOTES {all_of_them} GET 112 AREAS 1"
  expect bench.status("bo") == "OFFER 1 {terms} ACCEPTED nobody"

  for name in ["ann", "bo"] { bench.send_all(name, ["ACCEPT 1"]) }
  expect bench.send("bo", "TRADES") == "OK 1\n1 2027-03-01 {terms}"
  expect not bench.send("ann", "READ 1").contains(" 41F2 {depth} ")
}

// Rule 1 in NOTES.md allows this. Both follow from valuing a note by what its receiver holds.
test "the price does show that the partner has news of an area, and confirms one guess at a haul" {
  var bench = Bench {}
  bench.send_all("ann", [
    "PLAN 80 120 41F2",
    "NOTE 50F0 100 2027-02-22 350",
    "NOTE 41F2 103 2027-03-01 900 private",
  ])
  guess = each(102, 103)
  bench.send_all("bo", ["PLAN 80 120 50F0", "NOTE 41F2 {guess} 2027-03-01 1"])
  bench.ask_each_other("ann", "bo")
  expect bench.status("bo")
    == if guess == 103 {
      "ENDED ann uneven"
    } else {
      "OFFER 1 WITH ann GIVE 112 NOTES 1 GET 112 AREAS 1 ACCEPTED nobody"
    }
}

// Ann has a shared note at that depth, and Bo has one to pay with.
fn bench_with_shared_note(depth: Int, payment_date: Str) -> Bench {
  var bench = Bench {}
  bench.send_all("ann", ["PLAN 80 120 41F2", "NOTE 50F0 {depth} 2027-03-01 900"])
  bench.send_all("bo", ["PLAN 80 120 50F0", "NOTE 41F2 90 {payment_date} 1"])
  bench
}

// Rule 1 allows these two as well. Neither needs the offer's numbers.
test "moving a plan's depths finds a shared note's exact depth in six requests" {
  depth = each(80..=120)
  var bench = bench_with_shared_note(depth, "2027-03-01"), low = 80, high = 120
  for _ in 0..6 {
    middle = (low + high) / 2
    bench.send_all("bo", ["PLAN 1 {middle} 50F0"])
    bench.ask_each_other("ann", "bo")
    if bench.send("bo", "CANCEL") == "OK" { high = middle } else { low = middle + 1 }
  }

  expect (low, high) == (depth, depth)
}

test "one request shows whether a shared note is at any of 24 depths" {
  depth = each(80..=120)
  var bench = bench_with_shared_note(depth, "2027-02-22")
  for guess in 90..=113 {
    bench.send_all("bo", ["NOTE 50F0 {guess} 2027-03-01 1 private"])
  }

  bench.ask_each_other("ann", "bo")
  expect (bench.status("bo") == "ENDED ann uneven") == (90 <= depth <= 113)
}

// Returns Bo's terms, and what Ann gets, when she has lodged these notes.
fn anns_trade(notes: [Text]) -> (Text, Text) {
  var bench = Bench {}
  bench.send_all("ann", ["PLAN 80 120 41F2"])
  bench.send_all("ann", notes)
  bench.send_all("bo", [
    "PLAN 80 120 50F0",
    "NOTE 41F2 90 2027-03-01 5",
    "NOTE 41F3 90 2027-03-01 6",
  ])
  bench.ask_each_other("ann", "bo")
  for name in ["ann", "bo"] { bench.send_all(name, ["ACCEPT 1"]) }
  (bench.send("bo", "TRADES"), bench.send("ann", "READ 1"))
}

test "lodging a note in pieces gets a skipper the same bundle, and the partner the same terms" {
  pieces = each<List<Text>>(
    ["NOTE 50F0 100 2027-03-01 175", "NOTE 50F0 100 2027-03-01 175"],
    ["NOTE 50F0 100 2027-03-01 1", "NOTE 50F0 101 2027-03-01 349"],
  )
  expect anns_trade(pieces) == anns_trade(["NOTE 50F0 100 2027-03-01 350"])
}

test "a fresher note doesn't stand in the way of an even trade for an earlier day's" {
  var bench = Bench {}
  bench.send_all("ann", [
    "PLAN 80 120 41F2",
    "NOTE 50F0 100 2027-02-25 350",
    "NOTE 50F0 100 2027-03-01 900",
  ])

  bench.send_all("bo", ["PLAN 80 120 50F0", "NOTE 41F2 90 2027-02-25 1200"])
  bench.ask_each_other("ann", "bo")
  expect bench.status("bo") == "OFFER 1 WITH ann GIVE 160 NOTES 1 GET 160 AREAS 1 ACCEPTED nobody"

  for name in ["ann", "bo"] { bench.send_all(name, ["ACCEPT 1"]) }
  expect bench.send("bo", "READ 1") == "OK 1\nann 50F0 100 2027-02-25 350"
}
