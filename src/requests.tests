import ./bench { Bench }

test "a request needs a plan and a partner, and can be withdrawn" {
  var bench = Bench {}
  expect bench.send("ann", "TRADE bo") == "ERR no_plan"
  bench.send_all("ann", ["PLAN 80 120 41F2"])
  expect bench.send("ann", "TRADE dee") == "ERR no_skipper"
  expect bench.send("ann", "TRADE ann") == "ERR yourself"

  bench.send_all("ann", ["TRADE cy", "TRADE bo"])
  expect bench.status("ann") == "ASKING bo"
  expect bench.status("bo") == "IDLE; ASKED ann"
  expect bench.status("cy") == "IDLE"

  expect bench.send("ann", "CANCEL") == "OK"
  expect bench.status("bo") == "IDLE"
  expect bench.send("ann", "CANCEL") == "ERR no_offer"
}
