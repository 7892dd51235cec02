// The stored data, and the rules that every change to it has to follow.
import server/saved_state
import server/store
import ./notes { Name, Note, NoteId }
import ./plans { Plan }

pub data Skipper { last_note_id: NoteId = 0, plan: Plan? = none }

pub type State {
  pub skippers: store.Table<Name, Skipper> = store.Table(),
  pub notes: store.Table<(Name, NoteId), Note> = store.Table(),
}

pub State is store.Tables

pub const database = saved_state.Database<State>.new()

pub State is saved_state.Stored {
  fn rules(_before: State, _after: State, edit _tx: saved_state.Tx) {}
}

// A skipper has no row until their first change.
pub fn State.skipper(self, name: Name) -> Skipper { @skippers.get(name) else Skipper {} }

pub fn State.edit_skipper(edit self, name: Name, make_edit: fn(edit Skipper)) {
  var skipper = @skipper(name)
  make_edit(edit skipper)
  @skippers.put(name, skipper)
}

pub fn State.notes_by(self, name: Name) -> List<Note> { @notes.all().under(name).values() }
