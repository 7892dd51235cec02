import ./notes { Metres }
import ./samples { note, outlook }

test "a note loses worth with age, distance and depth" {
  bo = outlook("41F2")
  expect bo.worth(note("ann", "41F2")) == 14 * 4 * 4
  expect bo.worth(note("ann", "41F2", age: 13)) == 1 * 4 * 4
  expect bo.worth(note("ann", "43F3", age: 4, depth: 130)) == 10 * 2 * 3
}

test "a note that is stale, dated ahead or far from the plan is worth nothing" {
  bo = outlook("41F2")
  expect bo.worth(note("ann", "41F2", age: each(14, 700_000, -1, -2_000_000))) == 0
  expect bo.worth(note("ann", "45F2")) == 0
  expect bo.worth(note("ann", "41F2", depth: 196)) == 0
}

test "a held note is worth nothing, whoever wrote it and whatever its catch" {
  bo = outlook("41F2", [note(each("ann", "bo", "cy"), "41F2", cod: each(300, 150))])
  expect bo.worth(note("ann", "41F2")) == 0
}

test "an update from the same boat is worth only what it adds" {
  bo = outlook("41F2", [note("ann", "41F2", age: 3), note("ann", "41F2", age: 9)])
  expect bo.worth(note("ann", "41F2")) == 3 * 16
  expect bo.worth(note("ann", "41F2", age: 3, depth: 101)) == 0
  expect bo.worth(note("ann", "41F2", age: 4)) == 0
  expect bo.worth(note("ann", "42F2")) == 14 * 3 * 4
}

test "another boat's word covers half as much" {
  bo = outlook("41F2", [note(each("bo", "cy"), "41F2", depth: 90)])
  expect bo.worth(note("ann", "41F2")) == 112
  expect bo.worth(note("ann", "41F2", age: 7)) == 0
}

test "a bundle counts the best note of each area" {
  bo = outlook("41F2")
  expect bo.bundle_worth([]) == 0
  expect bo.bundle_worth([note("ann", "41F2", age: 1), note("ann", "41F3"), note("ann", "41F2")])
    == 224 + 168
}

test "pieces gain nothing by being spread over depths and earlier days" (spread: [(u8, Metres)]) {
  pieces = spread.map(((age, depth)) => note("ann", "41F2", age: Int(age), depth: depth, cod: 1))
  bo = outlook("41F2")
  expect bo.bundle_worth(pieces) <= bo.bundle_worth([note("ann", "41F2")])
}
