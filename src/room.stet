// Limits how many received notes a skipper may hold, in all and from each partner. Each function is
// given `State.notes_received_by` for that skipper, since a SEEK asks about many partners.
import ./notes { Name, Note }
import ./state { State }

const max_received_notes = 5_000

// The trade that crosses this adds at most a logbook's 1,000 notes, so one partner can't fill the
// skipper's room.
const max_received_per_partner = 1_000

pub fn is_full(received: [Note]) -> Bool { received.size >= max_received_notes }

// The partner has used up their share of the room of whoever received these notes.
pub fn has_had_share(received: [Note], partner: Name) -> Bool {
  received.count(note => note.author == partner) >= max_received_per_partner
}

pub spec fn has_room_for(state: State, name: Name, partner: Name) -> Bool {
  state.notes_received_by(name).count(note => note.author == partner) < 1_000
}
