// What skippers say in a chat.
import ./notes { Name }

pub type MessageId = Int  // These count from 1 for each skipper.

// With a control character, a line could pass for a note or for someone else's message.
pub type Line = Text where not it.is_blank() and not it.char_list().any(c => c.is_unsafe_to_print())

pub data Message { sender: Name, receiver: Name, sent_at: Moment, line: Line }
