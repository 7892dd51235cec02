// Limits how many received notes a skipper may hold, in all and from each partner. Each function is
// given `State.notes_received_by` for that skipper, since a SEEK asks about many partners.
import ./notes { Name, Note }
import ./state { State }

const max_received_notes = 5_000

// The trade that crosses this adds at most a logbook's 1,000 notes, so one partner can't fill the
// skipper's room.
const max_received_per_partner = 1_000

pub fn is_full(received: [Note]) -> Bool { received.size >= max_received_notes }

// The partner hasn't used up their share. Claims say this with `State.has_room_for`.
pub fn has_room_for(received: [Note], partner: Name) -> Bool {
  claim every state: State {
    every name: Name {
      if received == state.notes_received_by(name) { result == state.has_room_for(name, partner) }
    }
  }

  received.count(note => note.author == partner) < max_received_per_partner
}
