test is_even {
  100, 100 => true
  90, 100  => true
  100, 90  => true
  89, 100  => false
  100, 89  => false
  0, 0     => false
}

test "the richer side keeps what can't be matched" {
  expect pick([224, 168, 112], [224, 56]) == Picks { first: [1, 2], second: [0, 1] }
  expect pick([100, 100, 100], [95]) == Picks { first: [0], second: [0] }
}

test "there may be no even trade" {
  expect pick([224], [112, 56]) is none
  expect pick([224], []) is none
  expect pick([0], [0]) is none
}

type Worth = Int where 0 <= it <= 224
type Few = List<Worth> where it.size <= 6

fn every_total(worths: [Size]) -> List<Int> {
  var totals: List<Int> = [0]
  for worth in worths { totals += totals.map(total => total + worth) }
  totals
}

fn checked_total(worths: [Size], items: [Size]) -> Int {
  expect Set.of(items).size == items.size
  items.sum(item => worths[item])
}

test "it agrees with trying every pair of bundles" (few: Few, others: Few) {
  (first, second) = (few.map(worth => Size(worth)), others.map(worth => Size(worth)))
  var even = List<(Int, Int)>()
  for a in every_total(first) {
    for b in every_total(second) {
      if a > 0 and 9 * a <= 10 * b and 9 * b <= 10 * a { even.push((a, b)) }
    }
  }

  best = even.max_by(((a, b)) => (min(a, b), -max(a, b)))
  match pick(first, second) {
    none => expect best is none
    some(picks) =>
      expect best == (checked_total(first, picks.first), checked_total(second, picks.second))
  }
}
