// A proposed trade, which keeps both bundles sealed until both skippers have accepted it. The
// fields are private, so `Trade.received_by` is the only way to the notes inside.
import time
import server/store
import ./balance
import ./bundles { Bundle }
import ./notes { Name, Note, NoteId }

pub type TradeId = Int  // Trades count from 1, and a number is never used again.

data Side { skipper: Name, gives: Bundle, has_accepted: Bool = false }

pub type Trade { pub readonly date: time.Date, first: Side, second: Side }
  where first.skipper != second.skipper

pub Trade is store.Row

// All that a skipper is told before accepting.
pub data Terms {
  partner: Name,
  own_note_ids: List<NoteId>,  // The bundle that they give has some or all of these.
  worth_given: Int,
  worth_received: Int,
  areas_received: Size,
  has_accepted: Bool,
  partner_has_accepted: Bool,
}

pub fn Trade.new(
  date: time.Date,
  first: Name,
  from_first: Bundle,
  second: Name,
  from_second: Bundle,
) -> Trade {
  // The bundles were priced apart from the search that chose them, so this checks that search.
  require balance.is_even(from_first.worth, from_second.worth)
  require first != second

  // Nobody has accepted a new trade, whatever they said to an earlier one.
  claim not result.is_accepted_by(first) and not result.is_accepted_by(second)
  claim result.date == date
  claim result.first.skipper == first and result.first.gives == from_first
  claim result.second.skipper == second and result.second.gives == from_second

  Trade {
    date,
    first: Side { skipper: first, gives: from_first },
    second: Side { skipper: second, gives: from_second },
  }
}

pub fn Trade.skippers(self) -> [Name; 2] { [@first.skipper, @second.skipper] }

pub fn Trade.involves(self, name: Name) -> Bool {
  name == @first.skipper or name == @second.skipper
}

pub fn Trade.is_released(self) -> Bool { @first.has_accepted and @second.has_accepted }

// Worths change with the date, so the bundles are only known to be even on the day of the offer.
pub fn Trade.has_lapsed(self, today: time.Date) -> Bool { today != @date }

// For claims: what one of its skippers would give, and who to.
pub spec fn Trade.bundle_from(self, name: Name) -> Bundle {
  if name == @first.skipper { @first.gives } else { @second.gives }
}

pub spec fn Trade.partner_of(self, name: Name) -> Name {
  if name == @first.skipper { @second.skipper } else { @first.skipper }
}

pub spec fn Trade.pair(self) -> (Name, Name) { (@first.skipper, @second.skipper) }

pub spec fn Trade.only_adds_acceptances_to(self, was: Trade) -> Bool {
  @date == was.date and is_later_side(@first, was.first) and is_later_side(@second, was.second)
}

spec fn is_later_side(side: Side, was: Side) -> Bool {
  side.skipper == was.skipper
    and side.gives == was.gives
    and (side.has_accepted or not was.has_accepted)
}

// The skipper is one of its two, and both have accepted it.
pub spec fn Trade.is_released_to(self, name: Name) -> Bool {
  @is_accepted_by(name) and @is_accepted_by(@partner_of(name))
}

// The skipper is one of its two, and it's still an offer.
pub spec fn Trade.is_open_to(self, name: Name) -> Bool {
  (name == @first.skipper or name == @second.skipper)
    and not (@first.has_accepted and @second.has_accepted)
}

pub spec fn Trade.is_accepted_by(self, name: Name) -> Bool {
  [@first, @second].any(side => side.skipper == name and side.has_accepted)
}

pub fn Trade.accept(edit self, name: Name) {
  require @involves(name)

  // A skipper accepts only for themselves, and that changes neither bundle nor who gets it.
  claim every who: Name {
    @is_accepted_by(who) == (who == name or (old self).is_accepted_by(who))
  }

  claim @date == old @date
  claim @first.gives == old @first.gives and @second.gives == old @second.gives
  claim @first.skipper == old @first.skipper and @second.skipper == old @second.skipper

  if name == @first.skipper { @first.has_accepted = true } else { @second.has_accepted = true }
}

pub fn Trade.received_by(self, name: Name) -> List<Note> {
  spec both_accepted = @is_accepted_by(@first.skipper) and @is_accepted_by(@second.skipper)

  // **Sealed notes.** Nothing comes out before both have accepted, or to anyone else.
  claim if not both_accepted { result.is_empty() }
  claim if name != @first.skipper and name != @second.skipper { result.is_empty() }

  // **Release together.** From then on, each has the whole of the other's bundle.
  claim if both_accepted and name == @first.skipper { result == @second.gives.notes }
  claim if both_accepted and name == @second.skipper { result == @first.gives.notes }

  if not @is_released() or not @involves(name) { return [] }
  @sides_for(name).1.gives.notes
}

pub fn Trade.terms_for(self, name: Name) -> Terms {
  require @involves(name)

  (own, partner) = @sides_for(name)
  Terms {
    partner: partner.skipper,
    own_note_ids: own.gives.drawn_from,
    worth_given: own.gives.worth,
    worth_received: partner.gives.worth,
    areas_received: partner.gives.area_count,
    has_accepted: own.has_accepted,
    partner_has_accepted: partner.has_accepted,
  }
}

// The skipper's own side, and then their partner's.
fn Trade.sides_for(self, name: Name) -> (Side, Side) {
  if name == @first.skipper { (@first, @second) } else { (@second, @first) }
}

// The two differ only in what the viewer mustn't learn. Of an offer they may know who it's with,
// who has accepted, the two worths, the number of areas that they'd get, and the list that their
// own bundle was drawn from. Its release adds the notes that they get.
pub spec fn Trade.looks_like(self, other: Trade, viewer: Name) -> Bool {
  if viewer != @first.skipper and viewer != @second.skipper {
    return viewer != other.first.skipper and viewer != other.second.skipper
  }

  is_released = @first.has_accepted and @second.has_accepted
  @date == other.date
    and side_looks_like(@first, other.first, viewer, is_released)
    and side_looks_like(@second, other.second, viewer, is_released)
}

spec fn side_looks_like(a: Side, b: Side, viewer: Name, is_released: Bool) -> Bool {
  a.skipper == b.skipper
    and a.has_accepted == b.has_accepted
    and a.gives.worth == b.gives.worth
    and if a.skipper == viewer {
      a.gives.drawn_from == b.gives.drawn_from
    } else {
      a.gives.area_count == b.gives.area_count
        and (not is_released or a.gives.notes == b.gives.notes)
    }
}

pub proof fn terms_hide_the_notes(a: Trade, b: Trade, name: Name) {
  require a.involves(name), a.looks_like(b, name)

  claim a.terms_for(name) == b.terms_for(name)
}
