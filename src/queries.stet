// The queries, which only read.
import ./chat
import ./messages { Message }
import ./notes { Name, Note }
import ./protocol { Query }
import ./refusal { Refusal }
import ./state { State }
import ./trades { Terms, TradeId }

// Returns the reply.
pub fn run(state: State, name: Name, query: Query) -> Text {
  // **Release together.** READ gives each skipper of a released trade the whole of the other's
  // bundle, and refuses anyone else.
  claim if query is :read(id) {
    if state.trades.row(id) is some(trade) and trade.is_released_to(name) {
      succeeds and result == bundle_listing(trade.bundle_from(trade.partner_of(name)).notes)
    } else {
      fails Refusal.no_trade
    }
  }

  match query {
    :help => listing(protocol.usages)
    :notes => listing(state.notes_by(name).map(note => own_note_line(note)))
    :plan => {
      plan = state.skipper(name).plan else fail Refusal.no_plan
      "OK {plan.shallowest} {plan.deepest} {plan.areas.map(area => area.code()).join(" ")}"
    }
    :status =>
      listing([standing_line(state, name)] + state.askers_of(name).map(asker => "ASKED {asker}"))
    :trades => listing(state.trades_released_to(name).map(id => trade_line(state, name, id)))
    :read(id) => {
      if not state.trades_released_to(name).has(id) { fail Refusal.no_trade }
      bundle_listing(state.trade(id).received_by(name))
    }
    :chat(partner) =>
      listing(chat.history(state, name, partner).map(message => message_line(message)))
  }
}

fn listing(lines: [Text]) -> Text {
  var reply = "OK {lines.size}"
  for line in lines { reply.add("\n{line}") }
  reply
}

fn bundle_listing(bundle: List<Note>) -> Text {
  listing(bundle.map(note => received_note_line(note)))
}

pub fn standing_line(state: State, name: Name) -> Text {
  match state.skipper(name).standing {
    :idle => "IDLE"
    :asking(partner) => "ASKING {partner}"
    :seeking => "SEEKING"
    :offered(id) => {
      terms = state.trade(id).terms_for(name)
      accepted = if terms.has_accepted {
        "you"
      } else if terms.partner_has_accepted {
        "them"
      } else {
        "nobody"
      }

      "OFFER {id} {terms_text(terms)} ACCEPTED {accepted}"
    }
    :traded(id, partner) => "TRADED {id} WITH {partner}"
    :ended(partner, ending) => "ENDED {partner} {ending.name}"
    :turned_down(partner, reason) => "ENDED {partner} declined {reason}"
  }
}

pub fn trade_line(state: State, name: Name, id: TradeId) -> Text {
  trade = state.trade(id)
  "{id} {trade.date} {terms_text(trade.terms_for(name))}"
}

fn terms_text(terms: Terms) -> Text {
  note_ids = terms.own_note_ids.map(id => "{id}").join(",")
  "WITH {terms.partner} GIVE {terms.worth_given} NOTES {note_ids} "
    + "GET {terms.worth_received} AREAS {terms.areas_received}"
}

pub fn received_note_line(note: Note) -> Text { "{note.author} {observation(note)}" }

fn message_line(message: Message) -> Text { "{message.sent_at} {message.sender} {message.line}" }

fn own_note_line(note: Note) -> Text {
  "{note.id} {observation(note)} {if note.is_private { "private" } else { "shared" }}"
}

fn observation(note: Note) -> Text {
  "{note.haul.area.code()} {note.haul.depth} {note.haul.date} {note.cod}"
}
