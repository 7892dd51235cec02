// SEEK, which is a request to trade with anyone.
import ./notes { Name }
import ./offers
import ./state { State }

pub fn seek(edit state: State, name: Name) {
  offers.check_ready(state, name)
  offers.check_room(state.notes_received_by(name))
  state.set_standing(name, :seeking)
}
