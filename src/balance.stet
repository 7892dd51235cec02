// Picks items from two lists of worths, so that the two totals are nearly equal.

// The smaller total is at least nine tenths of the larger, and neither is nothing.
pub fn is_even(a: Int, b: Int) -> Bool { min(a, b) > 0 and 10 * min(a, b) >= 9 * max(a, b) }

// Positions in each list.
pub data Picks { first: List<Size>, second: List<Size> }

// Finds the even pair of totals whose smaller one is greatest, and of those the closest pair.
// Where several sets of items make a total, earlier items are preferred.
pub fn pick(first: [Size], second: [Size]) -> Picks? {
  (first_totals, second_totals) = (Totals(first), Totals(second))
  (a, b) = try best_pair(first_totals, second_totals)
  Picks { first: first_totals.items_for(a), second: second_totals.items_for(b) }
}

fn best_pair(first: Totals, second: Totals) -> (Int, Int)? {
  // Each side's least total that is no less than `floor`.
  var a: Int? = none, b: Int? = none
  for floor in reverse 1..=max(first.largest(), second.largest()) {
    if first.has(floor) { a = floor }
    if second.has(floor) { b = floor }
    if (a, b) is (some(x), some(y)) and is_even(x, y) { return (x, y) }
  }

  none
}

// The totals that some of the items add up to. `last_item[total]` is the earliest item that
// completes that total, with the help of items before it.
type Totals { worths: List<Size>, last_item: List<Size?> }

fn Totals.new(worths: [Size]) -> Totals {
  var last_item: List<Size?> = List.filled(worths.sum() + 1, none), reached = 0
  for item, worth in worths {
    // Going downward keeps an item from building on a total that it has just completed.
    for rest in reverse 0..=reached {
      if (rest == 0 or last_item[rest] is not none) and last_item[rest + worth] is none {
        last_item[rest + worth] = item
      }
    }

    reached += worth
  }

  Totals { worths, last_item }
}

fn Totals.largest(self) -> Int { @last_item.size - 1 }

fn Totals.has(self, total: Int) -> Bool { total <= @largest() and @last_item[total] is not none }

fn Totals.items_for(self, total: Int) -> List<Size> {
  var items = List<Size>(), rest = total
  while rest > 0 {
    item = @last_item[rest] else panic("a total is built on one that was reached before it")
    items.push(item)
    rest -= @worths[item]
  }

  items.reversed()
}
