// Why the bundles that `propose` packs are worth what the search thought that they were.
part of bundles

spec fn prices_of(lots: [Lot]) -> [Size] { lots.map(lot => Size(lot.worth)) }

spec fn Stall.has_all_that_is_new(self, giver: Trader, receiver: Outlook) -> Bool {
  (every note in @offered { giver.shares(note) and receiver.worth(note) > 0 })
    and every note in giver.own_notes {
      if giver.shares(note) and receiver.worth(note) > 0 { @offered.has(note) }
    }
}

spec fn is_lot_of(lot: Lot, note: Note, receiver: Outlook) -> Bool {
  lot.area == note.haul.area and lot.date == note.haul.date and lot.worth == receiver.worth(note)
}

spec fn is_no_worse(lot: Lot, note: Note, receiver: Outlook) -> Bool {
  lot.area == note.haul.area and (lot.worth, lot.date) >= (receiver.worth(note), note.haul.date)
}

// There's one lot for each area, which is that of its best note.
spec fn are_best_lots(lots: [Lot], offered: [Note], receiver: Outlook) -> Bool {
  lots.all_distinct(lot => lot.area)
    and (every lot in lots {
      any note in offered { is_lot_of(lot, note, receiver) }
    })
    and (every note in offered {
      any lot in lots { is_no_worse(lot, note, receiver) }
    })
}

spec fn comes_before(a: Lot, b: Lot) -> Bool {
  a.worth > b.worth or (a.worth == b.worth and a.area.index() < b.area.index())
}

spec fn is_in_order(lots: [Lot]) -> Bool { lots.strictly_sorted((a, b) => comes_before(a, b)) }

// A list with a value for each area adds up to its values at the lots' areas, if the rest are 0.
proof fn sum_over_lots(values: [Int], lots: [Lot]) {
  require values.size == areas.count, lots.all_distinct(lot => lot.area)
  require every index, value in values {
    value == 0 or any lot in lots { lot.area.index() == index }
  }

  decreases lots.size
  claim values.sum() == lots.sum(lot => values.get(lot.area.index()) else 0)

  if lots.last() is some(last) {
    (rest, cleared) = (lots[..lots.size - 1], values.with_item_at(last.area.index(), 0))
    sum_over_lots(cleared, rest)
  }
}

proof fn packing_adds_up(chosen: [Lot], packed: [Note], receiver: Outlook) {
  require are_best_lots(chosen, packed, receiver)
  claim receiver.worth_of_areas(packed) == chosen.sum(lot => Int(lot.worth))
  claim area_count(packed) == chosen.size

  worths = receiver.worth_by_area(packed)
  sum_over_lots(worths, chosen)
  sum_same(chosen, lot => worths.get(lot.area.index()) else 0, lot => Int(lot.worth))

  ones = range_list(0, areas.count)
    .map(index => Int(packed.any(note => note.haul.area.index() == index)))
  sum_over_lots(ones, chosen)
}

proof fn best_notes_can_be_picked(stall: Stall, giver: Trader, receiver: Outlook, notes: [Note]) {
  require stall.has_all_that_is_new(giver, receiver),
    are_best_lots(stall.lots, stall.offered, receiver)
  require could_be_given(notes, giver, receiver)
  claim can_total(prices_of(stall.lots), stall.lots.size, receiver.worth_of_areas(notes))

  worths = receiver.worth_by_area(notes)
  sum_over_lots(worths, stall.lots)
  prove every lot in stall.lots {
    receiver.best_in_area(notes, lot.area.index()) == 0
      or receiver.best_in_area(notes, lot.area.index()) == lot.worth
  }

  balance.parts_can_be_totaled(
    prices_of(stall.lots),
    stall.lots.map(lot => worths.get(lot.area.index()) else 0),
    stall.lots.size,
  )
}
