// Limits each skipper's connections. One that has signed in is never timed out or evicted, so
// otherwise one skipper could fill the relay and lock everyone else out.
import ./notes { Name }

const max_per_skipper = 16

pub shared port Places = Register { reserve, release }
default Places = Register {}

// The place is given back when this is dropped, however its connection ends.
pub unique type Place { name: Name, id: Int } cleanup Places.release(name, id)

type Register { taken: Map<Name, Set<Int>> = Map(), last_id: Int = 0 }

// Returns none if the skipper has all the connections that they may.
fn Register.reserve(edit self, name: Name) -> Place? {
  edit ids = @taken.get_or_insert(name, Set())
  if ids.size >= max_per_skipper { return none }
  @last_id += 1
  ids.add(@last_id)
  Place { name, id: @last_id }
}

fn Register.release(edit self, name: Name, id: Int) {
  @taken.get_or_insert(name, Set()).swap_remove(id)
}
