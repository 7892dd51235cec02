// Picks items from two lists of groups, at most one from a group, so that the two totals of their
// worths are nearly equal.

// The smaller total is at least nine tenths of the larger, and neither is nothing.
pub spec fn are_nearly_equal(a: Int, b: Int) -> Bool {
  a > 0 and 10 * a >= 9 * b and 10 * b >= 9 * a
}

pub fn is_even(a: Int, b: Int) -> Bool {
  claim result == are_nearly_equal(a, b)

  min(a, b) > 0 and 10 * min(a, b) >= 9 * max(a, b)
}

// The worths of some items, of which only one may be picked.
pub type Group = List<Size>

// Whether an item or none from each of the first `count` groups add up to `total`.
pub spec fn can_total(groups: [Group], count: Int, total: Int) -> Bool {
  decreases count
  claim if result { total >= 0 }
  claim if total == 0 { result }

  if not (0 < count <= groups.size) { return total == 0 }
  can_total(groups, count - 1, total)
    or any worth in groups[count - 1] { can_total(groups, count - 1, total - worth) }
}

// Taking one worth or none from each group gives such a total.
pub proof fn parts_can_be_totaled(groups: [Group], parts: [Int], count: Int) {
  require 0 <= count <= groups.size, parts.size == groups.size
  require every at, part in parts {
    part == 0 or any worth in groups[at] { part == worth }
  }

  decreases count
  claim can_total(groups, count, parts[..count].sum())

  if count > 0 { parts_can_be_totaled(groups, parts, count - 1) }
}

// The position of a group, and of an item in it.
pub data Pick { group: Size, item: Size }

pub spec fn worth_of(groups: [Group], picked: Pick) -> Size? {
  (try groups.get(picked.group)).get(picked.item)
}

// The items exist, and are in the order of their groups, and so no two are from one group.
pub spec fn is_selection(picks: [Pick], groups: [Group]) -> Bool {
  (every picked in picks { worth_of(groups, picked) is not none }) and every j in 0..picks.size {
    every i in 0..j { picks[i].group < picks[j].group }
  }
}

pub spec fn total_of(groups: [Group], picks: [Pick]) -> Int {
  picks.sum(picked => worth_of(groups, picked) else 0)
}

pub data Picks { first: List<Pick>, second: List<Pick> }

// Finds the even pair of totals whose smaller one is greatest, and of those the closest pair.
// Where several sets of items make a total, earlier groups are preferred.
pub fn pick(first: [Group], second: [Group]) -> Picks? {
  // What it picks is even.
  claim if result is some(picks) {
    is_selection(picks.first, first)
      and is_selection(picks.second, second)
      and are_nearly_equal(total_of(first, picks.first), total_of(second, picks.second))
  }

  // It misses no even pair of totals, and no larger one.
  claim every a: Int {
    every b: Int {
      if can_total(first, first.size, a)
          and can_total(second, second.size, b)
          and are_nearly_equal(a, b) {
        result is some(picks)
          and min(a, b) <= min(total_of(first, picks.first), total_of(second, picks.second))
      }
    }
  }

  (first_totals, second_totals) = (Totals(first), Totals(second))
  (a, b) = try best_pair(first_totals, second_totals)
  Picks { first: first_totals.picks_for(a), second: second_totals.picks_for(b) }
}

fn best_pair(first: Totals, second: Totals) -> (Int, Int)? {
  claim if result is some((x, y)) {
    first.reaches(x) and second.reaches(y) and are_nearly_equal(x, y)
  }

  claim every p: Int {
    every q: Int {
      if first.reaches(p) and second.reaches(q) and are_nearly_equal(p, q) {
        result is some((x, y)) and min(p, q) <= min(x, y)
      }
    }
  }

  // Each side's least total that is no less than `floor`.
  var a: Int? = none, b: Int? = none
  for floor in reverse 1..max(first.largest(), second.largest()) + 1 {
    invariant first.is_least_from(floor, a) and second.is_least_from(floor, b)

    if first.has(floor) { a = floor }
    if second.has(floor) { b = floor }
    if (a, b) is (some(x), some(y)) and is_even(x, y) { return (x, y) }
  }

  none
}

// The totals that some of the items add up to. `last_pick[total]` is the earliest item that
// completes that total, with the help of groups before its own.
type Totals { groups: List<Group>, last_pick: List<Pick?> }
  claim every total in 1..@last_pick.size { is_built_on_earlier(@groups, @last_pick, total) }

// If the total is reached, then what is left without its last item is reached by earlier groups.
spec fn is_built_on_earlier(groups: [Group], last_pick: [Pick?], total: Int) -> Bool {
  last = pick_at(last_pick, total) else return true
  worth = worth_of(groups, last) else return false
  0 < worth <= total
    and (worth == total
      or (pick_at(last_pick, total - worth) is some(earlier) and earlier.group < last.group))
}

spec fn pick_at(last_pick: [Pick?], total: Int) -> Pick? {
  if 0 < total < last_pick.size { last_pick[total] } else { none }
}

spec fn Totals.reaches(self, total: Int) -> Bool { pick_at(@last_pick, total) is not none }

// `least` is the least total that is reached and is no less than `floor`, if there is one.
spec fn Totals.is_least_from(self, floor: Int, least: Int?) -> Bool {
  (if least is some(total) { floor <= total and @reaches(total) } else { true })
    and every other: Int {
      if floor <= other and @reaches(other) { least is some(total) and total <= other }
    }
}

fn Totals.new(groups: [Group]) -> Totals {
  claim result.groups == groups
  claim every total: Int {
    if total > 0 {
      result.reaches(total) == can_total(groups, groups.size, total)
    }
  }

  var last_pick: List<Pick?> = [none]
  for group, worths in groups {
    invariant last_pick.size > 0
    invariant every total: Int { is_built_on_earlier(groups, last_pick, total) }
    invariant every total: Int {
      if pick_at(last_pick, total) is some(last) { last.group < group }
    }

    invariant every total: Int {
      if total > 0 {
        (pick_at(last_pick, total) is not none) == can_total(groups, group, total)
      }
    }

    reached = last_pick.size - 1
    last_pick.grow_by(worths.max() else 0, none)

    // Going downward keeps an item from building on a total that its own group has just completed.
    spec before = last_pick
    for rest in reverse 0..reached + 1 {
      invariant extends(last_pick, before, groups, group)
      invariant every total in 1..rest + 1 { pick_at(last_pick, total) == pick_at(before, total) }
      invariant every done in rest..reached + 1 {
        every worth in worths {
          if done + worth > 0 and (done == 0 or pick_at(before, done) is not none) {
            pick_at(last_pick, done + worth) is not none
          }
        }
      }

      if rest > 0 and last_pick[rest] is none { continue }
      spec so_far = last_pick
      for item, worth in worths {
        invariant every total: Int {
          pick_at(so_far, total) is none or pick_at(last_pick, total) is not none
        }

        invariant every done in worths[..item] {
          rest + done == 0 or pick_at(last_pick, rest + done) is not none
        }

        if last_pick[rest + worth] is none { last_pick[rest + worth] = Pick { group, item } }
      }
    }
  }

  Totals { groups, last_pick }
}

// Each total is as it was before, or else is newly completed by an item of the group.
spec fn extends(last_pick: [Pick?], before: [Pick?], groups: [Group], group: Int) -> Bool {
  last_pick.size == before.size and every total: Int {
    pick_at(last_pick, total) == pick_at(before, total)
      or (pick_at(before, total) is none
        and pick_at(last_pick, total) is some(last)
        and last.group == group
        and worth_of(groups, last) is some(worth)
        and (worth == total or pick_at(before, total - worth) is not none))
  }
}

fn Totals.largest(self) -> Int { @last_pick.size - 1 }

fn Totals.has(self, total: Int) -> Bool { total <= @largest() and @last_pick[total] is not none }

fn Totals.picks_for(self, total: Int) -> List<Pick> {
  proved require @reaches(total)
  claim is_selection(result, @groups) and total_of(@groups, result) == total

  var picks = List<Pick>(), rest = total
  while rest > 0 {
    invariant rest >= 0 and total_of(@groups, picks) + rest == total
    invariant rest == 0
      or (pick_at(@last_pick, rest) is some(next)
        and every later in picks { next.group < later.group })

    last = @last_pick[rest] else panic("a total is built on one that was reached before it")
    picks.push(last)
    rest -= @groups[last.group][last.item]
  }

  picks.reversed()
}
