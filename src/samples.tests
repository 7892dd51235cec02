// Short ways to write notes and outlooks in tests.
import time
import ./areas { Area }
import ./notes { Haul, Kilograms, Metres, Note }
import ./plans { Plan }
import ./worth { Outlook }

pub const today = time.Date { year: 2027, month: 3, day: 1 }

pub fn area(code: Str) -> Area { Area.parse(code) else panic("{code} isn't an area") }

pub fn note(
  author: Str,
  code: Str,
  age: Int = 0,
  depth: Metres = 100,
  cod: Kilograms = 300,
) -> Note {
  date = today.plus_days(-age) else panic("no such date")
  Note { author, id: 1, haul: Haul { area: area(code), depth, date }, cod, is_private: false }
}

// The outlook of a skipper who means to fish one area, at 80 to 120 metres.
pub fn outlook(code: Str, held: List<Note> = []) -> Outlook {
  Outlook { plan: Plan { shallowest: 80, deepest: 120, areas: [area(code)] }, held, today }
}

// The skippers that the tests of SEEK begin with, and the lines that lodge their plans and notes.
pub const four_logbooks: List<(Text, Text, Text)> = [
  ("ann", "PLAN 80 120 41F2", "NOTE 50F0 100 2027-03-01 350"),
  ("bo", "PLAN 80 120 50F0", "NOTE 41F2 100 2027-02-28 1200"),
  ("cy", "PLAN 80 120 50F0", "NOTE 41F2 100 2027-03-01 900"),
  ("di", "PLAN 80 120 30E5", "NOTE 30E5 100 2027-03-01 40"),
]
