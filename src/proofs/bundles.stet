// Why the bundles that `propose` packs are worth what the search thought that they were.
part of bundles

spec fn Stall.has_all_that_is_new(self, giver: Trader, receiver: Outlook) -> Bool {
  (every note in @offered { giver.shares(note) and receiver.worth(note) > 0 })
    and every note in giver.own_notes {
      if giver.shares(note) and receiver.worth(note) > 0 { @offered.has(note) }
    }
}

spec fn is_lot_of(lot: Lot, note: Note, receiver: Outlook) -> Bool {
  lot.area == note.haul.area and lot.date == note.haul.date and lot.worth == receiver.worth(note)
}

spec fn is_in_lot(note: Note, lot: Lot, receiver: Outlook) -> Bool {
  lot.area == note.haul.area and lot.date == note.haul.date and lot.worth >= receiver.worth(note)
}

// There's one lot for each area and day, which has the worth of its best note.
spec fn are_daily_lots(lots: [Lot], offered: [Note], receiver: Outlook) -> Bool {
  lots.all_distinct(lot => (lot.area, lot.date))
    and (every lot in lots {
      any note in offered { is_lot_of(lot, note, receiver) }
    })
    and (every note in offered {
      any lot in lots { is_in_lot(note, lot, receiver) }
    })
}

spec fn are_shelves_of(shelved: [Shelf], lots: [Lot]) -> Bool {
  shelved.all_distinct(shelf => shelf.area)
    and (every shelf in shelved {
      every lot in shelf.lots { lot.area == shelf.area and lots.has(lot) }
    })
    and every lot in lots {
      any shelf in shelved { shelf.lots.has(lot) }
    }
}

spec fn comes_before(a: Lot, b: Lot) -> Bool {
  (a.worth, b.area.index(), a.date) > (b.worth, a.area.index(), b.date)
}

spec fn is_in_order(lots: [Lot]) -> Bool { lots.strictly_sorted((a, b) => comes_before(a, b)) }

// A list with a value for each area adds up to its values at these areas, if the rest are 0.
proof fn sum_over_areas(values: [Int], listed: [Area]) {
  require values.size == areas.count, listed.all_distinct(area => area)
  require every index, value in values {
    value == 0 or any area in listed { area.index() == index }
  }

  decreases listed.size
  claim values.sum() == listed.sum(area => values.get(area.index()) else 0)

  if listed.last() is some(last) {
    sum_over_areas(values.with_item_at(last.index(), 0), listed[..listed.size - 1])
  }
}

proof fn packing_adds_up(chosen: [Lot], packed: [Note], receiver: Outlook) {
  require are_daily_lots(chosen, packed, receiver), chosen.all_distinct(lot => lot.area)
  claim receiver.worth_of_areas(packed) == chosen.sum(lot => Int(lot.worth))
  claim area_count(packed) == chosen.size

  worths = receiver.worth_by_area(packed)
  sum_over_areas(worths, chosen.map(lot => lot.area))
  sum_same(chosen, lot => worths.get(lot.area.index()) else 0, lot => Int(lot.worth))

  ones = range_list(0, areas.count)
    .map(index => Int(packed.any(note => note.haul.area.index() == index)))
  sum_over_areas(ones, chosen.map(lot => lot.area))
}

proof fn any_bundle_can_be_picked(stall: Stall, giver: Trader, receiver: Outlook, notes: [Note]) {
  require stall.has_all_that_is_new(giver, receiver),
    are_daily_lots(stall.lots, stall.offered, receiver)
  require could_be_given(notes, giver, receiver)
  claim can_total(stall.prices(), stall.prices().size, receiver.worth_of_areas(notes))

  (worths, shelved) = (receiver.worth_by_area(notes), shelves(stall.lots))

  prove every index in 0..areas.count {
    receiver.best_in_area(notes, index) == 0 or any lot in stall.lots {
      lot.area.index() == index and lot.worth == receiver.best_in_area(notes, index)
    }
  } by {
    best_note_leads_a_lot(stall, giver, receiver, notes, index)
  }

  sum_over_areas(worths, shelved.map(shelf => shelf.area))
  balance.parts_can_be_totaled(
    stall.prices(),
    shelved.map(shelf => worths.get(shelf.area.index()) else 0),
    shelved.size,
  )
}

// A bundle's best note on an area has the worth of that day's lot, since a better one of that day
// would be in the bundle too.
proof fn best_note_leads_a_lot(
  stall: Stall,
  giver: Trader,
  receiver: Outlook,
  notes: [Note],
  index: Int,
) {
  require stall.has_all_that_is_new(giver, receiver),
    are_daily_lots(stall.lots, stall.offered, receiver)
  require could_be_given(notes, giver, receiver)
  claim receiver.best_in_area(notes, index) == 0 or any lot in stall.lots {
    lot.area.index() == index and lot.worth == receiver.best_in_area(notes, index)
  }

  top = receiver.best_in_area(notes, index)
  if top > 0
      and notes.first_where(note => note.haul.area.index() == index and receiver.worth(note) == top)
        is some(best) {
    prove stall.offered.has(best)
    if stall.lots.first_where(lot => is_in_lot(best, lot, receiver)) is some(own_lot) {
      if stall.offered.first_where(note => is_lot_of(own_lot, note, receiver)) is some(leader) {
        prove giver.shares(leader) and giver.own_notes.has(leader)
        prove receiver.worth(leader) <= top or notes.has(leader)
        prove receiver.worth(leader) <= top
      }
    }
  }
}
