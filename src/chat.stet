// The chat between two skippers. A released trade opens it, and it closes when their last one is
// deleted. A closed chat takes no message or reason, but what it has can be read until that
// expires.
import ./messages { Line, Message, MessageId }
import ./notes { Name }
import ./promises
import ./refusal { Refusal }
import ./state { State }

// This is for each of a chat's two skippers, so that neither can use up the other's share.
const max_messages = 1_000

pub fn say(edit state: State, name: Name, partner: Name, line: Line, now: Moment) {
  claim promises.messages_follow_trades(old state, state)

  // Once two have traded, only a full chat refuses a message, and otherwise both have it.
  claim if (old state).has_open_chat(name, partner) { succeeds or fails Refusal.chat_full }

  // Only a skipper's own messages can fill it for them.
  claim if fails Refusal.chat_full { (old state).has_said(name, partner, 1_000) }
  claim if succeeds {
    sent = Message { sender: name, receiver: partner, sent_at: now, line }
    state.chat_has(name, partner, sent) and state.chat_has(partner, name, sent)
  }

  claim promises.only_speaks_for(old state, state, name)
    and promises.adds_no_request(old state, state)
  claim promises.has_same_offers(old state, state) and promises.has_same_plans(old state, state)

  check_open(state, name, partner)
  if keys_of_sent(state, name, partner).size >= max_messages { fail Refusal.chat_full }

  message = Message { sender: name, receiver: partner, sent_at: now, line }
  for owner in [name, partner] { state.add_message(owner, message) }
}

// Returns the keys of what the skipper has said to the partner, in the skipper's copy of the chat.
fn keys_of_sent(state: State, name: Name, partner: Name) -> List<(Name, MessageId)> {
  claim state.has_said(name, partner, result.size)

  state.messages
    .all_with_key(it => it.chat, (name, partner))
    .keys()
    .filter(key => state.messages.get(key)?.sender == name)
}

// Returns both skippers' messages, oldest first.
pub fn history(state: State, name: Name, partner: Name) -> List<Message> {
  // Every message that's still saved can be read, and only a closed chat with none is refused.
  claim every message: Message {
    if state.chat_has(name, partner, message) { succeeds and result.has(message) }
  }

  claim if state.has_open_chat(name, partner) { succeeds } else { fails or not result.is_empty() }

  messages = state.messages.all_with_key(it => it.chat, (name, partner)).values()
  if messages.is_empty() { check_open(state, name, partner) }
  messages
}

fn check_open(state: State, name: Name, partner: Name) {
  claim succeeds == state.has_open_chat(name, partner)
  claim if fails Refusal(refusal) {
    refusal == if partner == name { :yourself } else { :no_chat }
  }

  if partner == name { fail Refusal.yourself }
  if not has_open_chat(state, name, partner) { fail Refusal.no_chat }
}

// Whatever passes one skipper's words to another has to ask this first. Claims say it with
// `State.has_open_chat`.
pub fn has_open_chat(state: State, name: Name, partner: Name) -> Bool {
  claim result == state.has_open_chat(name, partner)

  partner != name and state.trades_released_to(name).any(id => state.trade(id).involves(partner))
}
