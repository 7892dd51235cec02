// The notes, skippers and offers that tests begin with.
import time
import ./areas { Area }
import ./notes { Haul, Kilograms, Metres, Note }
import ./plans { Plan }
import ./worth { Outlook }

pub const today = time.Date { year: 2027, month: 3, day: 1 }

pub fn area(code: Str) -> Area { Area.parse(code) else panic("{code} isn't an area") }

pub fn note(
  author: Str,
  code: Str,
  age: Int = 0,
  depth: Metres = 100,
  cod: Kilograms = 300,
) -> Note {
  date = today.plus_days(-age) else panic("no such date")
  Note { author, id: 1, haul: Haul { area: area(code), depth, date }, cod, is_private: false }
}

// The outlook of a skipper who means to fish one area, at 80 to 120 metres.
pub fn outlook(code: Str, held: List<Note> = []) -> Outlook {
  Outlook { plan: Plan { shallowest: 80, deepest: 120, areas: [area(code)] }, held, today }
}

// ## Four skippers

pub const four_skippers: List<Text> = ["ann", "bo", "cy", "di"]

// Ann's note is worth 224 to Bo. His is yesterday's, and worth 208 to her, so that a test notices
// if the two sides of an offer are mixed up.
pub const anns_note = "50F0 100 2027-03-01 350"
pub const bos_note = "41F2 90 2027-02-28 1200"

// Ann wants this one too, and it's worth as much as hers.
pub const level_note = "41F2 100 2027-03-01 900"

// The lines that lodge a skipper's plan and note. Ann has an even trade of 208 with Bo and one of
// 224 with Cy, and nobody else has any.
pub fn logbook(name: Str, bo_has: Str = bos_note) -> List<Text> {
  match name {
    "ann" => ["PLAN 80 120 41F2 41F3", "NOTE {anns_note}"]
    "bo" => ["PLAN 80 120 50F0 50F1", "NOTE {bo_has}"]
    "cy" => ["PLAN 80 120 50F0", "NOTE {level_note}"]
    "di" => ["PLAN 80 120 30E5", "NOTE 30E5 100 2027-03-01 40"]
    else => panic("{name} has no logbook")
  }
}

// ## Offers

// The lines that each skipper sends, in turn, until Ann and Bo have offer 1 and those named have
// accepted it.
pub fn steps_to_offer(accepted_by: [Str], bo_has: Str) -> List<(Text, List<Text>)> {
  var steps: List<(Text, List<Text>)> = [
    ("ann", logbook("ann") + ["TRADE bo"]),
    ("bo", logbook("bo", bo_has) + ["TRADE ann"]),
  ]
  for name in accepted_by { steps.push((name, ["ACCEPT 1"])) }
  steps
}

// What each of them is told of that offer, up to who has accepted it.
pub const anns_offer = "OFFER 1 WITH bo GIVE 224 NOTES 1 GET 208 AREAS 1"
pub const bos_offer = "OFFER 1 WITH ann GIVE 208 NOTES 1 GET 224 AREAS 1"

// The standing of a skipper who has just been offered one area's news for their note 1.
pub fn new_offer(id: Int, partner: Str, gives: Int = 224, gets: Int = 224) -> Text {
  "OFFER {id} WITH {partner} GIVE {gives} NOTES 1 GET {gets} AREAS 1 ACCEPTED nobody"
}
