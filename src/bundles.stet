// Chooses the two bundles that the relay proposes.
part proofs/bundles, proofs/splitting

import time
import server/store
import ./areas { Area }
import ./balance { are_nearly_equal, can_total, Group, is_selection, Pick, total_of }
import ./notes { Note, NoteId }
import ./plans { Plan }
import ./worth { Outlook, Points }

// One of the two skippers. Only their own notes are traded, and never those that they received.
pub data Trader { own_notes: List<Note>, outlook: Outlook }

pub data Bundle {
  notes: List<Note>,
  worth: Int,  // to the skipper who would receive the notes
  area_count: Size,
  // The giver is told only that the notes are among these. If they knew which had been left out,
  // they would know which hauls the receiver holds.
  drawn_from: List<NoteId>,
}

pub Bundle is store.Row {
  version = 2

  // The giver of an older bundle has been told just which notes it has.
  fn upgrade(take old: BundleV1) -> Bundle {
    BundleV1 { notes, worth, area_count } = old
    Bundle { notes, worth, area_count, drawn_from: notes.map(note => note.id) }
  }
}

data BundleV1 { notes: List<Note>, worth: Int, area_count: Size }
pub BundleV1 is store.Row

// A day's notes on one area. They travel together, so that a skipper who splits a note can't be
// paid in full for a part of its catch.
data Lot { area: Area, date: time.Date, worth: Points }

// What has to be true of any bundle that one skipper gives another.
pub spec fn is_fit_to_give(bundle: Bundle, giver: Trader, receiver: Trader) -> Bool {
  every note in bundle.notes {
    giver.own_notes.has(note)
      and bundle.drawn_from.has(note.id)
      and not note.is_private
      and not giver.own_notes.any(own => own.is_private and own.haul == note.haul)
      and not receiver.outlook.held.any(held => held.haul == note.haul)
  }
}

// The number of different areas that the notes are on.
pub spec fn area_count(notes: [Note]) -> Int {
  range_list(0, areas.count).count(index => notes.any(note => note.haul.area.index() == index))
}

// The note is the giver's own, and no private note keeps it back.
pub spec fn Trader.shares(self, note: Note) -> Bool {
  @own_notes.has(note) and not @own_notes.any(own => own.is_private and own.haul == note.haul)
}

// The giver shares each of the notes, and keeps back no better one of the same area and day.
pub spec fn could_be_given(notes: [Note], giver: Trader, receiver: Outlook) -> Bool {
  every note in notes {
    giver.shares(note) and every other in giver.own_notes {
      if giver.shares(other)
          and other.haul.area == note.haul.area
          and other.haul.date == note.haul.date
          and receiver.worth(other) > receiver.worth(note) {
        notes.has(other)
      }
    }
  }
}

// With each note come all the others of its area and day that are shared and worth anything.
pub spec fn has_whole_days(notes: [Note], giver: Trader, receiver: Outlook) -> Bool {
  every note in notes {
    every other in giver.own_notes {
      if giver.shares(other)
          and other.haul.area == note.haul.area
          and other.haul.date == note.haul.date
          and receiver.worth(other) > 0 {
        notes.has(other)
      }
    }
  }
}

// What `propose` claims of the bundles that it returns, for claims about a saved trade.
pub spec fn is_fair(
  from_first: Bundle,
  first: Trader,
  from_second: Bundle,
  second: Trader,
) -> Bool {
  are_nearly_equal(from_first.worth, from_second.worth)
    and is_as_stated(from_first, first, second)
    and is_as_stated(from_second, second, first)
}

spec fn is_as_stated(bundle: Bundle, giver: Trader, receiver: Trader) -> Bool {
  is_fit_to_give(bundle, giver, receiver)
    and bundle.worth == receiver.outlook.worth_of_areas(bundle.notes)
    and bundle.area_count == area_count(bundle.notes)
    and is_drawn_blind(bundle, giver.own_notes, receiver.outlook.plan, receiver.outlook.today)
}

// Returns what each of the two would give, or none if no even trade can be made.
pub fn propose(first: Trader, second: Trader) -> (Bundle, Bundle)? {
  // **Private and held notes** are never in a bundle.
  claim if result is some((from_first, from_second)) {
    is_fit_to_give(from_first, first, second) and is_fit_to_give(from_second, second, first)
  }

  // **Splitting.** Nobody is paid for a note while some of its pieces stay behind.
  claim if result is some((from_first, from_second)) {
    has_whole_days(from_first.notes, first, second.outlook)
      and has_whole_days(from_second.notes, second, first.outlook)
  }

  // Each bundle is priced for its receiver.
  claim if result is some((from_first, from_second)) {
    from_first.worth == second.outlook.bundle_worth(from_first.notes)
      and from_second.worth == first.outlook.bundle_worth(from_second.notes)
  }

  // **Even trade.** The two worths are nearly equal, and each count of areas is true.
  claim if result is some((from_first, from_second)) {
    are_nearly_equal(from_first.worth, from_second.worth)
      and from_first.area_count == area_count(from_first.notes)
      and from_second.area_count == area_count(from_second.notes)
  }

  // If any notes that they could give would make an even trade, then one is found, and it's at
  // least as large.
  claim every firsts: List<Note> {
    every seconds: List<Note> {
      if could_be_given(firsts, first, second.outlook)
          and could_be_given(seconds, second, first.outlook)
          and are_nearly_equal(
            second.outlook.worth_of_areas(firsts),
            first.outlook.worth_of_areas(seconds),
          ) {
        result is some((from_first, from_second))
          and min(from_first.worth, from_second.worth)
            >= min(second.outlook.worth_of_areas(firsts), first.outlook.worth_of_areas(seconds))
      }
    }
  }

  // What each is told of their own bundle doesn't depend on any note that the other holds.
  claim if result is some((from_first, from_second)) {
    is_drawn_blind(from_first, first.own_notes, second.outlook.plan, second.outlook.today)
      and is_drawn_blind(from_second, second.own_notes, first.outlook.plan, first.outlook.today)
  }

  (first_stall, second_stall) = (Stall(first, second.outlook), Stall(second, first.outlook))
  (first_prices, second_prices) = (first_stall.prices(), second_stall.prices())

  // Any bundle that the first skipper could give is worth a total that the search tries.
  prove every notes: List<Note> {
    if could_be_given(notes, first, second.outlook) {
      can_total(first_prices, first_prices.size, second.outlook.worth_of_areas(notes))
    }
  } by {
    any_bundle_can_be_picked(first_stall, first, second.outlook, notes)
  }

  // So is any of the second's.
  prove every notes: List<Note> {
    if could_be_given(notes, second, first.outlook) {
      can_total(second_prices, second_prices.size, first.outlook.worth_of_areas(notes))
    }
  } by {
    // The reason is the same.
    any_bundle_can_be_picked(second_stall, second, first.outlook, notes)
  }

  picks = try balance.pick(first_prices, second_prices)
  (first_stall.pack(picks.first, second.outlook), second_stall.pack(picks.second, first.outlook))
}

pub spec fn is_drawn_blind(
  bundle: Bundle,
  own_notes: List<Note>,
  plan: Plan,
  today: time.Date,
) -> Bool {
  bundle.drawn_from == shortlist(own_notes, plan, today).map(note => note.id)
}

// The notes that would be of use to someone with this plan, if they held none. A private note keeps
// back every note of the same haul, since those would give it away.
fn shortlist(own_notes: [Note], plan: Plan, today: time.Date) -> List<Note> {
  own_notes.filter(note => {
    not own_notes.any(own => own.is_private and own.haul == note.haul)
      and worth.relevance(note.haul, plan, today) > 0
  })
}

// What one skipper could give another. `offered` has the shortlisted notes that are news to them.
data Stall { shortlisted: List<NoteId>, offered: List<Note>, lots: List<Lot> }

fn Stall.new(giver: Trader, receiver: Outlook) -> Stall {
  claim result.has_all_that_is_new(giver, receiver)
    and are_daily_lots(result.lots, result.offered, receiver)
  claim result.shortlisted
    == shortlist(giver.own_notes, receiver.plan, receiver.today).map(note => note.id)
  claim is_in_order(result.lots)
  claim result.offered == shortlist(giver.own_notes, receiver.plan, receiver.today)
    .filter(note => receiver.worth(note) > 0)
  claim every note in result.offered { result.shortlisted.has(note.id) }

  shortlisted = shortlist(giver.own_notes, receiver.plan, receiver.today)
  offered = shortlisted.filter(note => receiver.worth(note) > 0)
  Stall { shortlisted: shortlisted.map(note => note.id), offered, lots: lots(offered, receiver) }
}

// The search may pick one lot from each shelf.
fn Stall.prices(self) -> List<Group> {
  shelves(@lots).map(shelf => shelf.lots.map(lot => Size(lot.worth)))
}

fn Stall.pack(self, picks: [Pick], receiver: Outlook) -> Bundle {
  proved require are_daily_lots(@lots, @offered, receiver) and is_selection(picks, @prices())
  claim result.worth == total_of(@prices(), picks)
  claim result.worth == receiver.bundle_worth(result.notes)
  claim result.area_count == area_count(result.notes)
  claim every note in result.notes { @offered.has(note) }
  claim every note in result.notes {
    every other in @offered {
      if other.haul.area == note.haul.area and other.haul.date == note.haul.date {
        result.notes.has(other)
      }
    }
  }

  claim result.drawn_from == @shortlisted

  shelved = shelves(@lots)
  chosen = picks.map(picked => shelved[picked.group].lots[picked.item])
  packed = @offered.filter(
    note => chosen.any(lot => lot.area == note.haul.area and lot.date == note.haul.date)
  )
  prove every note in packed {
    any lot in chosen { is_in_lot(note, lot, receiver) }
  } by {
    prove every lot in chosen { @lots.has(lot) }
  }

  proof packing_adds_up(chosen, packed, receiver)
  Bundle {
    notes: packed,
    worth: receiver.bundle_worth(packed),
    area_count: chosen.size,
    drawn_from: @shortlisted,
  }
}

// A lot for each area and day, with the most valuable first.
fn lots(offered: [Note], receiver: Outlook) -> List<Lot> {
  claim are_daily_lots(result, offered, receiver) and is_in_order(result)

  var best = Map<(Area, time.Date), Lot>()
  for at, note in offered {
    invariant every key, kept in best {
      key == (kept.area, kept.date) and any source in offered { is_lot_of(kept, source, receiver) }
    }

    invariant every earlier in offered[..at] {
      best.get((earlier.haul.area, earlier.haul.date)) is some(kept)
        and is_in_lot(earlier, kept, receiver)
    }

    lot = Lot { area: note.haul.area, date: note.haul.date, worth: receiver.worth(note) }
    edit leader = best.get_or_insert((lot.area, lot.date), lot)
    if lot.worth > leader.worth { leader = lot }
  }

  rising = best.values().sorted_by(lot => (lot.worth, -lot.area.index(), lot.date))
  prove rising.all_distinct(lot => (lot.area, lot.date))
  rising.reversed()
}

// One area's lots. A bundle has at most one of them, since a second would add nothing to its worth.
data Shelf { area: Area, lots: List<Lot> }

fn shelves(lots: [Lot]) -> List<Shelf> {
  claim are_shelves_of(result, lots)

  Set.of(lots.map(lot => lot.area))
    .keys()
    .map(area => Shelf { area, lots: lots.filter(lot => lot.area == area) })
}
