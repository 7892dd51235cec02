// The requests that only read.
import ./notes { Name, Note }
import ./protocol { Query }
import ./refusal { Refusal }
import ./state { State }

// Returns the reply.
pub fn run(state: State, name: Name, query: Query) -> Text {
  match query {
    :help => listing(protocol.usages)
    :notes => listing(state.notes_by(name).map(note => own_note_line(note)))
    :plan => {
      plan = state.skipper(name).plan else fail Refusal.no_plan
      "OK {plan.shallowest} {plan.deepest} {plan.areas.map(area => area.code()).join(" ")}"
    }
  }
}

fn listing(lines: [Text]) -> Text {
  var reply = "OK {lines.size}"
  for line in lines { reply.add("\n{line}") }
  reply
}

fn own_note_line(note: Note) -> Text {
  "{note.id} {observation(note)} {if note.is_private { "private" } else { "shared" }}"
}

fn observation(note: Note) -> Text {
  "{note.haul.area.code()} {note.haul.depth} {note.haul.date} {note.cod}"
}
