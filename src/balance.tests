test is_even {
  100, 100 => true
  90, 100  => true
  100, 90  => true
  89, 100  => false
  100, 89  => false
  0, 0     => false
}

// The worths that are picked from each side.
fn picked(first: [Group], second: [Group]) -> (List<Size>, List<Size>)? {
  picks = try pick(first, second)
  (worths_of(first, picks.first), worths_of(second, picks.second))
}

fn worths_of(groups: [Group], picks: [Pick]) -> List<Size> {
  expect Set.of(picks.map(one => one.group)).size == picks.size
  picks.map(one => groups[one.group][one.item])
}

test "the richer side keeps what can't be matched" {
  expect picked([[224], [168], [112]], [[224], [56]]) == ([168, 112], [224, 56])
  earliest = Pick { group: 0, item: 0 }
  expect pick([[100], [100], [100]], [[95]]) == Picks { first: [earliest], second: [earliest] }
}

test "any one item of a group may be picked" {
  expect picked([[224, 160, 64]], [[160]]) == ([160], [160])
  expect picked([[160, 64]], [[224]]) is none
}

test "there may be no even trade" {
  expect pick([[224]], [[112], [56]]) is none
  expect pick([[224]], []) is none
  expect pick([[0]], [[0]]) is none
}

type Worth = Int where 0 <= it <= 224
type Worths = List<Worth> where it.size <= 3
type Few = List<Worths> where it.size <= 6

fn every_total(groups: [Group]) -> List<Int> {
  var totals: List<Int> = [0]
  for group in groups {
    totals = Set.of(totals + group.flat_map(worth => totals.map(total => total + worth))).keys()
  }

  totals
}

fn as_groups(few: Few) -> List<Group> { few.map(group => group.map(worth => Size(worth))) }

test "it agrees with trying every pair of bundles" (few: Few, others: Few) {
  (first, second) = (as_groups(few), as_groups(others))
  var even = List<(Int, Int)>()
  second_totals = every_total(second)
  for a in every_total(first) {
    for b in second_totals {
      if a > 0 and 9 * a <= 10 * b and 9 * b <= 10 * a { even.push((a, b)) }
    }
  }

  best = even.max_by(((a, b)) => (min(a, b), -max(a, b)))
  match picked(first, second) {
    none => expect best is none
    some((firsts, seconds)) => expect best == (firsts.sum(), seconds.sum())
  }
}
