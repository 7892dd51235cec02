// Chooses the two bundles that the relay proposes.
import time
import ./areas { Area }
import ./balance
import ./notes { Note }
import ./worth { Outlook, Points }

// One of the two skippers. Only their own notes are traded, and never those that they received.
pub data Trader { own_notes: List<Note>, outlook: Outlook }

// `worth` is what the notes are worth to the skipper who would receive them.
pub data Bundle { notes: List<Note>, worth: Int, area_count: Size }

// A day's notes on one area. They travel together, so that a skipper who splits a note can't be
// paid in full for a part of its catch.
data Lot { area: Area, date: time.Date, worth: Points }

// What has to be true of any bundle that one skipper gives another.
pub spec fn is_fit_to_give(bundle: Bundle, giver: Trader, receiver: Trader) -> Bool {
  every note in bundle.notes {
    giver.own_notes.has(note)
      and not note.is_private
      and not giver.own_notes.any(own => own.is_private and own.haul == note.haul)
      and not receiver.outlook.held.any(held => held.haul == note.haul)
  }
}

// Returns what each of the two would give, or none if no even trade can be made.
pub fn propose(first: Trader, second: Trader) -> (Bundle, Bundle)? {
  // **Private and held notes** are never in a bundle.
  claim if result is some((from_first, from_second)) {
    is_fit_to_give(from_first, first, second) and is_fit_to_give(from_second, second, first)
  }

  // Each bundle is priced for its receiver.
  claim if result is some((from_first, from_second)) {
    from_first.worth == second.outlook.bundle_worth(from_first.notes)
      and from_second.worth == first.outlook.bundle_worth(from_second.notes)
  }

  (first_notes, second_notes) = (offerable(first, second), offerable(second, first))
  first_lots = lots(first_notes, second.outlook)
  second_lots = lots(second_notes, first.outlook)
  picks = try balance.pick(
    first_lots.map(lot => Size(lot.worth)),
    second_lots.map(lot => Size(lot.worth)),
  )

  (
    pack(first_notes, picks.first.map(at => first_lots[at]), second.outlook),
    pack(second_notes, picks.second.map(at => second_lots[at]), first.outlook),
  )
}

// A private note keeps back every note of the same haul, since those would give it away.
fn offerable(giver: Trader, receiver: Trader) -> List<Note> {
  giver.own_notes.filter(note => {
    not giver.own_notes.any(own => own.is_private and own.haul == note.haul)
      and receiver.outlook.worth(note) > 0
  })
}

// Each area's best lot, with the most valuable first.
fn lots(offered: [Note], receiver: Outlook) -> List<Lot> {
  var best = Map<Area, Lot>()
  for note in offered {
    lot = Lot { area: note.haul.area, date: note.haul.date, worth: receiver.worth(note) }
    edit leader = best.get_or_insert(lot.area, lot)
    if (lot.worth, lot.date) > (leader.worth, leader.date) { leader = lot }
  }

  best.values().sorted_by(lot => (-lot.worth, lot.area.index()))
}

fn pack(offered: [Note], chosen: [Lot], receiver: Outlook) -> Bundle {
  packed = offered.filter(
    note => chosen.any(lot => lot.area == note.haul.area and lot.date == note.haul.date)
  )
  Bundle { notes: packed, worth: receiver.bundle_worth(packed), area_count: chosen.size }
}
