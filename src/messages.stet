// What skippers say to each other, in a chat or when they decline an offer.
import ./notes { Name }

pub type MessageId = Int  // These count from 1 for each skipper.

pub type Line = Text where not it.is_blank() and is_printable(it)

// Why a skipper declined an offer.
pub type Reason = Text where 1 <= it.size <= 80 and is_printable(it)

// With a control character, a line could pass for a note or for someone else's message.
fn is_printable(text: Str) -> Bool { not text.char_list().any(c => c.is_unsafe_to_print()) }

pub data Message { sender: Name, receiver: Name, sent_at: Moment, line: Line }
