import ./bench { Bench }
import ./samples { level_note, new_offer }

test "a request needs a plan and a partner, and can be withdrawn" {
  var bench = Bench {}
  expect bench.send("ann", "TRADE bo") == "ERR no_plan"
  bench.send_all("ann", ["PLAN 80 120 41F2"])
  expect bench.send("ann", "TRADE dee") == "ERR no_skipper"
  expect bench.send("ann", "TRADE ann") == "ERR yourself"

  bench.send_all("ann", ["TRADE cy", "TRADE bo"])
  expect bench.status("ann") == "ASKING bo"
  expect bench.status("bo") == "IDLE; ASKED ann"
  expect bench.status("cy") == "IDLE"

  expect bench.send("ann", "CANCEL") == "OK"
  expect bench.status("bo") == "IDLE"
  expect bench.send("ann", "CANCEL") == "ERR no_offer"
}

test "a request waits while its partner trades with someone else" {
  var bench = Bench.with_offer(bo_has: level_note)
  bench.send_all("cy", ["PLAN 80 120 50F0", "NOTE 41F3 100 2027-03-01 20"])
  expect bench.send("cy", "TRADE ann") == "OK"
  expect bench.send("ann", "STATUS") == "OK 2\n{new_offer(1, "bo")}\nASKED cy"

  for name in ["ann", "bo"] { bench.send_all(name, ["ACCEPT 1"]) }
  expect bench.status("cy") == "ASKING ann"
  bench.send_all("ann", ["TRADE cy"])
  expect bench.status("ann") == new_offer(2, "cy")
}
