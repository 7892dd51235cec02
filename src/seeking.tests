import ./bench { Bench }
import ./samples

// Ann has an even trade of 208 with Bo and one of 224 with Cy. Nobody else has any.
fn four_skippers() -> Bench {
  var bench = Bench {}
  for (name, plan, note) in samples.four_logbooks { bench.send_all(name, [plan, note]) }
  bench
}

test "a SEEK replaces a request, and CANCEL or TRADE ends it" {
  var bench = four_skippers()
  bench.send_all("ann", ["TRADE bo", "seek"])
  expect (bench.status("ann"), bench.status("bo")) == ("SEEKING", "IDLE")

  (line, standing) = each(("CANCEL", "IDLE"), ("TRADE cy", "ASKING cy"))
  bench.send_all("ann", [line])
  expect bench.status("ann") == standing
}

test "a SEEK never lapses, and outlasts a change of notes or plan" {
  var bench = four_skippers()
  bench.send_all("ann", ["SEEK", "PRIVATE 1", "NOTE 50F1 90 2027-03-01 5", "PLAN 1 2 01A0"])
  bench.sweep_on_day(400)
  expect bench.status("ann") == "SEEKING"
}

test "a SEEK needs a plan, no open offer and room, in that order" {
  var bench = Bench {}
  bench.add_release("ann", 1, "cy", 5_000)
  expect bench.send("ann", "SEEK bo") == "ERR usage"
  expect bench.send("ann", "SEEK") == "ERR no_plan"

  bench = four_skippers()
  bench.send_all("ann", ["TRADE bo"])
  bench.send_all("bo", ["TRADE ann"])
  count = each(4_999, 5_000)
  bench.add_release("ann", 1, "cy", count)
  expect bench.send("ann", "SEEK") == "ERR busy"

  bench.send_all("ann", ["CANCEL"])
  expect (bench.send("ann", "SEEK"), bench.status("ann"))
    == if count == 5_000 { ("ERR trades_full", "ENDED bo declined") } else { ("OK", "SEEKING") }
}
