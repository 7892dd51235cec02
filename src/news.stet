// The lines that a connection is sent without asking. They're worked out from the saved State, so
// nothing is announced before it's on disk, and a slow client needs no queue.
import ./messages { MessageId }
import ./notes { Name }
import ./queries
import ./state { State }
import ./trades { TradeId }

// How much of a skipper's state a connection has been told of.
pub data Bookmark {
  turn: Int,
  requests: List<Request>,
  last_trade_id: TradeId,
  last_message_id: MessageId,
}

// A TRADE that's waiting for this skipper. The asker's turn tells a new one from one that was
// announced before.
data Request { asker: Name, turn: Int }

pub fn bookmark(state: State, name: Name) -> Bookmark {
  Bookmark {
    turn: state.skipper(name).turn,
    requests: state.askers_of(name)
      .map(asker => Request { asker, turn: state.skipper(asker).turn }),
    last_trade_id: state.trades_released_to(name).last() else 0,
    last_message_id: state.skipper(name).last_message_id,
  }
}

// A new connection is told where its skipper stands and who is asking, but not the history.
pub fn bookmark_at_sign_in(state: State, name: Name) -> Bookmark {
  now = bookmark(state, name)
  Bookmark {
    ..now,
    turn: if state.skipper(name).standing is :idle { now.turn } else { 0 },
    requests: [],
  }
}

// Returns what has happened since the bookmark, and moves that up to date.
pub fn catch_up(state: State, name: Name, edit told: Bookmark) -> Text {
  now = bookmark(state, name)
  released = state.trades_released_to(name).filter(id => id > told.last_trade_id)
  var lines = released.map(id => note_lines(state, name, id)).flat_map(bundle => bundle)
  if now.turn != told.turn { lines.push(queries.standing_line(state, name)) }
  lines += request_lines(now.requests, told.requests)
  lines += message_lines(state, name, told.last_message_id)
  told = now
  lines.map(line => "* {line}\n").join("")
}

pub fn note_lines(state: State, name: Name, id: TradeId) -> List<Text> {
  state.trade(id).received_by(name).map(note => "NOTE {id} {queries.received_note_line(note)}")
}

fn request_lines(requests: [Request], announced: [Request]) -> List<Text> {
  requests.filter(request => not announced.has(request)).map(request => "ASKED {request.asker}")
}

fn message_lines(state: State, name: Name, last_told: MessageId) -> List<Text> {
  messages = state.messages.all().under(name).after((name, last_told)).values()
  messages
    .filter(message => message.receiver == name)
    .map(message => "SAID {message.sender} {message.line}")
}
