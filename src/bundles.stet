// Chooses the two bundles that the relay proposes.
import time
import server/store
import ./areas { Area }
import ./balance
import ./notes { Note, NoteId }
import ./plans { Plan }
import ./worth { Outlook, Points }

// One of the two skippers. Only their own notes are traded, and never those that they received.
pub data Trader { own_notes: List<Note>, outlook: Outlook }

pub data Bundle {
  notes: List<Note>,
  worth: Int,  // to the skipper who would receive the notes
  area_count: Size,
  // The giver is told only that the notes are among these. If they knew which had been left out,
  // they would know which hauls the receiver holds.
  drawn_from: List<NoteId>,
}

pub Bundle is store.Row {
  version = 2

  // The giver of an older bundle has been told just which notes it has.
  fn upgrade(take old: BundleV1) -> Bundle {
    BundleV1 { notes, worth, area_count } = old
    Bundle { notes, worth, area_count, drawn_from: notes.map(note => note.id) }
  }
}

data BundleV1 { notes: List<Note>, worth: Int, area_count: Size }
pub BundleV1 is store.Row

// A day's notes on one area. They travel together, so that a skipper who splits a note can't be
// paid in full for a part of its catch.
data Lot { area: Area, date: time.Date, worth: Points }

// What has to be true of any bundle that one skipper gives another.
pub spec fn is_fit_to_give(bundle: Bundle, giver: Trader, receiver: Trader) -> Bool {
  every note in bundle.notes {
    giver.own_notes.has(note)
      and bundle.drawn_from.has(note.id)
      and not note.is_private
      and not giver.own_notes.any(own => own.is_private and own.haul == note.haul)
      and not receiver.outlook.held.any(held => held.haul == note.haul)
  }
}

// Returns what each of the two would give, or none if no even trade can be made.
pub fn propose(first: Trader, second: Trader) -> (Bundle, Bundle)? {
  // **Private and held notes** are never in a bundle.
  claim if result is some((from_first, from_second)) {
    is_fit_to_give(from_first, first, second) and is_fit_to_give(from_second, second, first)
  }

  // Each bundle is priced for its receiver.
  claim if result is some((from_first, from_second)) {
    from_first.worth == second.outlook.bundle_worth(from_first.notes)
      and from_second.worth == first.outlook.bundle_worth(from_second.notes)
  }

  // What each is told of their own bundle doesn't depend on any note that the other holds.
  claim if result is some((from_first, from_second)) {
    is_drawn_blind(from_first, first.own_notes, second.outlook.plan, second.outlook.today)
      and is_drawn_blind(from_second, second.own_notes, first.outlook.plan, first.outlook.today)
  }

  (first_stall, second_stall) = (Stall(first, second.outlook), Stall(second, first.outlook))
  picks = try balance.pick(first_stall.prices(), second_stall.prices())
  (first_stall.pack(picks.first, second.outlook), second_stall.pack(picks.second, first.outlook))
}

pub spec fn is_drawn_blind(
  bundle: Bundle,
  own_notes: List<Note>,
  plan: Plan,
  today: time.Date,
) -> Bool {
  bundle.drawn_from == shortlist(own_notes, plan, today).map(note => note.id)
}

// The notes that would be of use to someone with this plan, if they held none. A private note keeps
// back every note of the same haul, since those would give it away.
fn shortlist(own_notes: [Note], plan: Plan, today: time.Date) -> List<Note> {
  own_notes.filter(note => {
    not own_notes.any(own => own.is_private and own.haul == note.haul)
      and worth.relevance(note.haul, plan, today) > 0
  })
}

// What one skipper could give another. `offered` has the shortlisted notes that are news to them.
data Stall { shortlisted: List<NoteId>, offered: List<Note>, lots: List<Lot> }

fn Stall.new(giver: Trader, receiver: Outlook) -> Stall {
  shortlisted = shortlist(giver.own_notes, receiver.plan, receiver.today)
  offered = shortlisted.filter(note => receiver.worth(note) > 0)
  Stall { shortlisted: shortlisted.map(note => note.id), offered, lots: lots(offered, receiver) }
}

fn Stall.prices(self) -> List<Size> { @lots.map(lot => Size(lot.worth)) }

fn Stall.pack(self, picked: [Size], receiver: Outlook) -> Bundle {
  chosen = picked.map(at => @lots[at])
  packed = @offered.filter(
    note => chosen.any(lot => lot.area == note.haul.area and lot.date == note.haul.date)
  )
  Bundle {
    notes: packed,
    worth: receiver.bundle_worth(packed),
    area_count: chosen.size,
    drawn_from: @shortlisted,
  }
}

// Each area's best lot, with the most valuable first.
fn lots(offered: [Note], receiver: Outlook) -> List<Lot> {
  var best = Map<Area, Lot>()
  for note in offered {
    lot = Lot { area: note.haul.area, date: note.haul.date, worth: receiver.worth(note) }
    edit leader = best.get_or_insert(lot.area, lot)
    if (lot.worth, lot.date) > (leader.worth, leader.date) { leader = lot }
  }

  best.values().sorted_by(lot => (-lot.worth, lot.area.index()))
}
