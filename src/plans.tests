import ./samples { area }

fn plan() -> Plan {
  Plan { shallowest: 80, deepest: 120, areas: [area("41F0"), area("50F0")] }
}

fn nearness_of_area(code: Str) -> Int { plan().area_nearness(area(code)) }

fn nearness_of_depth(depth: Metres) -> Int { plan().depth_nearness(depth) }

test nearness_of_area {
  "41F0" => 4
  "50F0" => 4
  "41E9" => 3
  "42F1" => 3
  "48F1" => 2
  "38E7" => 1
  "41F4" => 0
  "99M8" => 0
}

test nearness_of_depth {
  80   => 4
  120  => 4
  79   => 3
  145  => 3
  146  => 2
  5    => 1
  4    => 0
  9000 => 0
}
