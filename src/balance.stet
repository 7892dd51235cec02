// Picks items from two lists of worths, so that the two totals are nearly equal.

// The smaller total is at least nine tenths of the larger, and neither is nothing.
pub spec fn are_nearly_equal(a: Int, b: Int) -> Bool {
  a > 0 and 10 * a >= 9 * b and 10 * b >= 9 * a
}

pub fn is_even(a: Int, b: Int) -> Bool {
  claim result == are_nearly_equal(a, b)

  min(a, b) > 0 and 10 * min(a, b) >= 9 * max(a, b)
}

// Whether some of the first `count` worths add up to `total`.
pub spec fn can_total(worths: [Size], count: Int, total: Int) -> Bool {
  decreases count
  claim if result { total >= 0 }
  claim if total == 0 { result }

  if not (0 < count <= worths.size) { return total == 0 }
  can_total(worths, count - 1, total) or can_total(worths, count - 1, total - worths[count - 1])
}

// Taking each worth or leaving it gives such a total.
pub proof fn parts_can_be_totaled(worths: [Size], parts: [Int], count: Int) {
  require 0 <= count <= worths.size, parts.size == worths.size
  require every at, part in parts { part == 0 or part == worths[at] }
  decreases count
  claim can_total(worths, count, parts[..count].sum())

  if count > 0 { parts_can_be_totaled(worths, parts, count - 1) }
}

// Positions in a list of that size, in order, and so with none twice.
pub spec fn is_selection(items: [Size], size: Int) -> Bool {
  (every item in items { item < size }) and every j in 0..items.size {
    every i in 0..j { items[i] < items[j] }
  }
}

pub spec fn total_of(worths: [Size], items: [Size]) -> Int {
  items.sum(item => worths.get(item) else 0)
}

// Positions in each list.
pub data Picks { first: List<Size>, second: List<Size> }

// Finds the even pair of totals whose smaller one is greatest, and of those the closest pair.
// Where several sets of items make a total, earlier items are preferred.
pub fn pick(first: [Size], second: [Size]) -> Picks? {
  // What it picks is even.
  claim if result is some(picks) {
    is_selection(picks.first, first.size)
      and is_selection(picks.second, second.size)
      and are_nearly_equal(total_of(first, picks.first), total_of(second, picks.second))
  }

  // It misses no even pair of totals, and no larger one.
  claim every a: Int {
    every b: Int {
      if can_total(first, first.size, a)
          and can_total(second, second.size, b)
          and are_nearly_equal(a, b) {
        result is some(picks)
          and min(a, b) <= min(total_of(first, picks.first), total_of(second, picks.second))
      }
    }
  }

  (first_totals, second_totals) = (Totals(first), Totals(second))
  (a, b) = try best_pair(first_totals, second_totals)
  Picks { first: first_totals.items_for(a), second: second_totals.items_for(b) }
}

fn best_pair(first: Totals, second: Totals) -> (Int, Int)? {
  claim if result is some((x, y)) {
    first.reaches(x) and second.reaches(y) and are_nearly_equal(x, y)
  }

  claim every p: Int {
    every q: Int {
      if first.reaches(p) and second.reaches(q) and are_nearly_equal(p, q) {
        result is some((x, y)) and min(p, q) <= min(x, y)
      }
    }
  }

  // Each side's least total that is no less than `floor`.
  var a: Int? = none, b: Int? = none
  for floor in reverse 1..max(first.largest(), second.largest()) + 1 {
    invariant first.is_least_from(floor, a) and second.is_least_from(floor, b)

    if first.has(floor) { a = floor }
    if second.has(floor) { b = floor }
    if (a, b) is (some(x), some(y)) and is_even(x, y) { return (x, y) }
  }

  none
}

// The totals that some of the items add up to. `last_item[total]` is the earliest item that
// completes that total, with the help of items before it.
type Totals { worths: List<Size>, last_item: List<Size?> }
  claim every total in 1..@last_item.size { is_built_on_earlier(@worths, @last_item, total) }

// If the total is reached, then what is left without its last item is reached by earlier ones.
spec fn is_built_on_earlier(worths: [Size], last_item: [Size?], total: Int) -> Bool {
  item = item_at(last_item, total) else return true
  worth = worths.get(item) else return false
  0 < worth <= total
    and (worth == total or (item_at(last_item, total - worth) is some(earlier) and earlier < item))
}

spec fn item_at(last_item: [Size?], total: Int) -> Size? {
  if 0 < total < last_item.size { last_item[total] } else { none }
}

spec fn Totals.reaches(self, total: Int) -> Bool { item_at(@last_item, total) is not none }

// `least` is the least total that is reached and is no less than `floor`, if there is one.
spec fn Totals.is_least_from(self, floor: Int, least: Int?) -> Bool {
  (if least is some(total) { floor <= total and @reaches(total) } else { true })
    and every other: Int {
      if floor <= other and @reaches(other) { least is some(total) and total <= other }
    }
}

fn Totals.new(worths: [Size]) -> Totals {
  claim result.worths == worths
  claim every total: Int {
    if total > 0 {
      result.reaches(total) == can_total(worths, worths.size, total)
    }
  }

  var last_item: List<Size?> = List.filled(worths.sum() + 1, none), reached = 0
  for item, worth in worths {
    invariant reached == worths[..item].sum() and last_item.size == worths.sum() + 1
    invariant every total: Int {
      if item_at(last_item, total) is some(last) { last < item and total <= reached }
    }

    invariant every total: Int {
      if total > 0 {
        (item_at(last_item, total) is not none) == can_total(worths, item, total)
      }
    }

    // Going downward keeps an item from building on a total that it has just completed.
    for rest in reverse 0..reached + 1 {
      if (rest == 0 or last_item[rest] is not none) and last_item[rest + worth] is none {
        last_item[rest + worth] = item
      }
    }

    reached += worth
  }

  Totals { worths, last_item }
}

fn Totals.largest(self) -> Int { @last_item.size - 1 }

fn Totals.has(self, total: Int) -> Bool { total <= @largest() and @last_item[total] is not none }

fn Totals.items_for(self, total: Int) -> List<Size> {
  proved require @reaches(total)
  claim is_selection(result, @worths.size) and total_of(@worths, result) == total

  var items = List<Size>(), rest = total
  while rest > 0 {
    invariant rest >= 0 and total_of(@worths, items) + rest == total
    invariant rest == 0
      or (item_at(@last_item, rest) is some(next) and every later in items { next < later })
    invariant every j in 0..items.size {
      every i in 0..j { items[i] > items[j] }
    }

    item = @last_item[rest] else panic("a total is built on one that was reached before it")
    items.push(item)
    rest -= @worths[item]
  }

  items.reversed()
}
