// What a skipper lodges with the relay.
import time
import ./areas { Area }

pub type Name = Text
pub type NoteId = Int  // Each skipper's notes count from 1.
pub type Metres = Int where 1 <= it <= 11_000
pub type Kilograms = Int where 0 <= it <= 1_000_000

// Where and when a boat fished.
pub data Haul { area: Area, depth: Metres, date: time.Date }

pub data Note { author: Name, id: NoteId, haul: Haul, cod: Kilograms, is_private: Bool }

// A name has to be one word, so that it can be typed in a command and picked out of a reply.
pub fn is_name(text: Str) -> Bool { not text.is_empty() and text.bytes.all(c => c is '!'..='~') }
