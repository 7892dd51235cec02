import ./bench { Bench }
import ./samples { new_offer }

test "a skipper who has received 5,000 notes can't ask for more" {
  var bench = Bench {}
  bench.send_all("ann", ["PLAN 80 120 41F2"])
  count = each(4_999, 5_000)
  bench.add_release("ann", 1, "bo", count)

  expect (bench.send("ann", "TRADE cy"), bench.send("ann", "TRADE bo"))
    == if count == 5_000 {
      ("ERR trades_full", "ERR trades_full")
    } else {
      ("OK", "ERR partner_full")
    }
}

test "the thousandth note from a partner stops requests for them, and for nobody else" {
  var bench = Bench.with_offer()
  bench.send_all("ann", ["CANCEL"])
  bench.add_release("ann", 1, "bo", 999)
  bench.add_release("ann", 1, "cy", 960)
  bench.ask_each_other("ann", "bo")
  for name in ["ann", "bo"] { bench.send_all(name, ["ACCEPT 4"]) }
  expect bench.send("ann", "READ 4") == "OK 1\nbo 41F2 90 2027-02-28 1200"

  expect bench.send("ann", "TRADE bo") == "ERR partner_full"
  expect bench.send("ann", "TRADE cy") == "OK"
}

test "a partner's notes count until their trades are deleted" {
  var bench = Bench {}
  bench.send_all("ann", ["PLAN 80 120 41F2"])
  for count in [960, 40] { bench.add_release("ann", 1, "bo", count) }

  bench.sweep_on_day(30)
  expect bench.send("ann", "TRADE bo") == "ERR partner_full"
  bench.sweep_on_day(31)
  expect bench.send("ann", "TRADE bo") == "OK"
}

test "partner_full comes after TRADE's other refusals" {
  var bench = Bench {}
  bench.add_release("ann", 1, "cy", 1_000)
  expect bench.send("ann", "TRADE cy") == "ERR no_plan"

  bench = Bench.with_offer()
  bench.add_release("ann", 1, "cy", 1_000)
  expect bench.send("ann", "TRADE cy") == "ERR busy"
}

// Only a relay from before the limit can have saved such a request.
test "a request that is already over a partner's share stays, but is refused if it's repeated" {
  var bench = Bench {}
  bench.send_all("ann", ["PLAN 80 120 41F2", "TRADE bo"])
  bench.add_release("ann", 1, "bo", 1_000)
  expect bench.send("ann", "TRADE bo") == "ERR partner_full"
  expect bench.status("ann") == "ASKING bo"
}

// The same goes for this one.
test "a request by name that is already over a partner's share can still become one trade" {
  var bench = Bench.with_logbooks()
  bench.send_all("ann", ["TRADE bo"])
  bench.add_release("ann", 1, "bo", 1_000)
  bench.send_all("bo", ["SEEK"])
  expect bench.status("bo") == "SEEKING; ASKED ann"
  bench.send_all("bo", ["TRADE ann"])
  expect bench.status("ann") == new_offer(2, "bo", gets: 208)
}

// After some days, two skippers ask each other, and trade if both requests are taken. A bundle can
// be as large as a logbook.
type Boat = ann | bo | cy
type BundleSize = Int where 1 <= it <= 1_000
type Days = Int where 0 <= it <= 31
data Meeting { after: Days, first: Boat, gives: BundleSize, second: Boat, gets: BundleSize }
type Meetings = List<Meeting> where it.size <= 12

data Receipt { day: Int, giver: Boat, receiver: Boat, count: Int }

test "each partner has their own share of a skipper's room, whatever the others send" (
  meetings: Meetings,
) {
  var bench = Bench {}, day = 0, receipts = List<Receipt>()
  for boat in Boat.all { bench.send_all(boat.name, ["PLAN 80 120 41F2"]) }

  for Meeting { after, first, gives, second, gets } in meetings {
    day += after
    bench.sweep_on_day(day)
    receipts.retain(receipt => day - receipt.day <= 30)

    if bench.send(first.name, "TRADE {second.name}") == "OK"
        and bench.send(second.name, "TRADE {first.name}") == "OK" {
      bench.add_release(first.name, gives, second.name, gets)
      receipts.push(Receipt { day, giver: first, receiver: second, count: gives })
      receipts.push(Receipt { day, giver: second, receiver: first, count: gets })
    }

    for boat in Boat.all {
      for partner in Boat.all.filter(other => other != boat) {
        held =
          receipts.filter(it => it.giver == partner and it.receiver == boat).sum(it => it.count)
        expect held < 2_000
        expect bench.send(boat.name, "TRADE {partner.name}")
          == if held < 1_000 { "OK" } else { "ERR partner_full" }
      }
    }
  }
}
