// What splitting notes does to the offer that is made.
part of bundles

// `split` is `whole` with their notes divided into any number of pieces, with any catches.
pub spec fn is_split_of(split: Trader, whole: Trader) -> Bool {
  split.outlook.plan == whole.outlook.plan
    and split.outlook.today == whole.outlook.today
    and worth.have_same_hauls(whole.outlook.held, split.outlook.held)
    and are_pieces_of(split.own_notes, whole.own_notes)
    and are_pieces_of(whole.own_notes, split.own_notes)
}

spec fn are_pieces_of(pieces: [Note], wholes: [Note]) -> Bool {
  every piece in pieces {
    any whole in wholes { is_piece_of(piece, whole) }
  }
}

spec fn is_piece_of(piece: Note, whole: Note) -> Bool {
  piece.author == whole.author and piece.haul == whole.haul and piece.is_private == whole.is_private
}

// **Splitting.** Whichever of the two asked first, a skipper who splits their notes is offered the
// very same bundle for them, and their own has the same worth and number of areas. So the catches
// make no difference to any of those either.
pub proof fn splitting_wins_nothing(whole: Trader, split: Trader, partner: Trader) {
  require is_split_of(split, whole)
  claim are_alike(propose(whole, partner), propose(split, partner))
  claim are_alike(swapped(propose(partner, whole)), swapped(propose(partner, split)))

  same_lots_to_give(whole, split, partner.outlook)
  same_stall_to_get(partner, whole.outlook, split.outlook)
}

// Each offer has what the skipper would give, and then what they would get.
spec fn are_alike(a: (Bundle, Bundle)?, b: (Bundle, Bundle)?) -> Bool {
  (gives, gets) = a else return b is none
  (other_gives, other_gets) = b else return false
  gets == other_gets
    and gives.worth == other_gives.worth
    and gives.area_count == other_gives.area_count
}

spec fn swapped(offer: (Bundle, Bundle)?) -> (Bundle, Bundle)? {
  (a, b) = try offer
  (b, a)
}

proof fn same_lots_to_give(whole: Trader, split: Trader, receiver: Outlook) {
  require is_split_of(split, whole)
  claim Stall(whole, receiver).lots == Stall(split, receiver).lots

  (a, b) = (Stall(whole, receiver), Stall(split, receiver))

  // Each stall has a note to match each of the other's.
  pieces_are_offered(whole, a, split, b, receiver)
  pieces_are_offered(split, b, whole, a, receiver)
  same_lots(a.lots, a.offered, receiver, b.lots, b.offered, receiver)
}

proof fn pieces_are_offered(
  one: Trader,
  ones: Stall,
  other: Trader,
  others: Stall,
  receiver: Outlook,
) {
  require are_pieces_of(one.own_notes, other.own_notes),
    are_pieces_of(other.own_notes, one.own_notes)
  require ones.has_all_that_is_new(one, receiver), others.has_all_that_is_new(other, receiver)
  claim has_matches_in(ones.offered, receiver, others.offered, receiver)
}

proof fn same_stall_to_get(giver: Trader, whole: Outlook, split: Outlook) {
  require whole.plan == split.plan,
    whole.today == split.today,
    worth.have_same_hauls(whole.held, split.held)
  claim Stall(giver, whole) == Stall(giver, split)

  prove every note: Note { whole.worth(note) == split.worth(note) }

  (a, b) = (Stall(giver, whole), Stall(giver, split))
  filter_same(
    shortlist(giver.own_notes, whole.plan, whole.today),
    note => whole.worth(note) > 0,
    note => split.worth(note) > 0,
  )
  same_lots(a.lots, a.offered, whole, b.lots, b.offered, split)
}

spec fn has_matches_in(
  notes: [Note],
  valuer: Outlook,
  others: [Note],
  other_valuer: Outlook,
) -> Bool {
  every note in notes {
    any other in others {
      note.haul == other.haul and valuer.worth(note) == other_valuer.worth(other)
    }
  }
}

proof fn same_lots(
  a: [Lot],
  a_notes: [Note],
  a_valuer: Outlook,
  b: [Lot],
  b_notes: [Note],
  b_valuer: Outlook,
) {
  require are_daily_lots(a, a_notes, a_valuer), is_in_order(a)
  require are_daily_lots(b, b_notes, b_valuer), is_in_order(b)
  require has_matches_in(a_notes, a_valuer, b_notes, b_valuer),
    has_matches_in(b_notes, b_valuer, a_notes, a_valuer)
  claim a == b

  prove every lot in a { b.has(lot) }

  same_members_sorted(a, b, (x, y) => comes_before(x, y))
}
