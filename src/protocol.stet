// Parses a line into an instruction. README.md lists the commands.
import time
import ./areas { Area }
import ./messages { Line, Reason }
import ./notes { Haul, Kilograms, Metres, Name, NoteId }
import ./plans { Plan }
import ./refusal { Refusal }
import ./trades { TradeId }

// A query only reads, and a command may change what is saved.
pub type Instruction = query(Query) | command(Command) | quit

pub type Query = help | notes | plan | status | trades | read(TradeId) | chat(Name)

pub type Command =
  | logbook(LogbookEdit)
  | ask(Name)
  | seek(excepted: List<Name>)
  | accept(TradeId)
  | cancel(Why)
  | say(Name, Line)

// What follows the word CANCEL. It's `unfit` if it's too long, unprintable or not UTF-8.
// `declining.cancel` decides what becomes of it.
pub type Why = unsaid | given(Reason) | unfit

// These change what an offer would be based on.
pub type LogbookEdit =
  | lodge(haul: Haul, cod: Kilograms, is_private: Bool)
  | mark(id: NoteId, is_private: Bool)
  | drop(id: NoteId)
  | set_plan(Plan)

pub const usages: List<Text> = [
  "NOTE area metres yyyy-mm-dd kilograms [private]",
  "NOTES",
  "PRIVATE note",
  "SHARE note",
  "DROP note",
  "PLAN [shallowest deepest area...]",
  "TRADE skipper",
  "SEEK [EXCEPT skipper...]",
  "ACCEPT offer",
  "CANCEL [reason]",
  "STATUS",
  "TRADES",
  "READ trade",
  "SAY skipper message",
  "CHAT skipper",
  "HELP",
  "QUIT",
]

// Returns the token in a connection's first line.
pub fn parse_login(line: [u8]) -> Text? {
  [verb, token] = (try line.utf8()).words().list() else return none
  if verb.equals_no_case_ascii("LOGIN") { token } else { none }
}

pub fn parse(line: [u8]) -> Instruction {
  // This comes before any refusal, since an offer that isn't declined may be released.
  if line.words().first() is some(first) and first.equals_no_case_ascii("CANCEL") {
    return :command(:cancel(parse_why(line.trim()[first.size..].trim())))
  }

  text = line.utf8() else fail Refusal.unknown
  words = text.words().list()
  verb = words.first() else fail Refusal.unknown
  match (verb.upper_ascii()[..], words[1..]) {
    ("NOTE", [area, depth, date, cod]) =>
      logbook(:lodge(parse_haul(area, depth, date), parse_cod(cod), false))
    ("NOTE", [area, depth, date, cod, mark]) if mark.equals_no_case_ascii("private") =>
      logbook(:lodge(parse_haul(area, depth, date), parse_cod(cod), true))
    ("NOTES", []) => :query(:notes)
    ("PRIVATE", [id]) => logbook(:mark(parse_id(id), true))
    ("SHARE", [id]) => logbook(:mark(parse_id(id), false))
    ("DROP", [id]) => logbook(:drop(parse_id(id)))
    ("PLAN", []) => :query(:plan)
    ("PLAN", [shallowest, deepest, _, ..]) =>
      logbook(:set_plan(parse_plan(shallowest, deepest, words[3..])))
    ("TRADE", [partner]) => :command(:ask(partner))
    ("SEEK", []) => :command(:seek([]))
    ("SEEK", [keyword, _, ..]) if keyword.equals_no_case_ascii("EXCEPT") =>
      :command(:seek(words[2..].map(word => Text(word))))
    ("ACCEPT", [id]) => :command(:accept(parse_id(id)))
    ("STATUS", []) => :query(:status)
    ("TRADES", []) => :query(:trades)
    ("READ", [id]) => :query(:read(parse_id(id)))
    ("SAY", [partner, _, ..]) => :command(:say(partner, parse_message(text, verb, partner)))
    ("CHAT", [partner]) => :query(:chat(partner))
    ("HELP", []) => :query(:help)
    ("QUIT", []) => :quit
    (other, _) => fail if is_verb(other) { Refusal.usage } else { Refusal.unknown }
  }
}

fn logbook(change: LogbookEdit) -> Instruction { :command(:logbook(change)) }

fn is_verb(word: Str) -> Bool { usages.any(usage => usage.cut(' ').0 == word) }

fn parse_id(word: Str) -> Int { word.parse_digits(10) else fail Refusal.usage }

// The message is the rest of the line, with its own spacing.
fn parse_message(text: Str, verb: Str, partner: Str) -> Line {
  rest = text.trim().trim_prefix(verb).trim().trim_prefix(partner).trim()
  Line.of(rest) else fail Refusal.message
}

fn parse_why(rest: [u8]) -> Why fails nothing {
  if rest.is_empty() { return :unsaid }
  text = rest.utf8() else return :unfit
  :given(Reason.of(text) else return :unfit)
}

fn parse_haul(area: Str, depth: Str, date: Str) -> Haul {
  Haul {
    area: parse_area(area),
    depth: parse_depth(depth),
    date: time.Date.parse(date) else fail Refusal.date,
  }
}

fn parse_plan(from_depth: Str, to_depth: Str, codes: [Str]) -> Plan {
  (shallowest, deepest) = (parse_depth(from_depth), parse_depth(to_depth))
  if shallowest > deepest or codes.size > plans.max_areas { fail Refusal.plan }
  Plan { shallowest, deepest, areas: codes.map(code => parse_area(code)) }
}

fn parse_area(word: Str) -> Area { Area.parse(word) else fail Refusal.area }

fn parse_depth(word: Str) -> Metres {
  number = word.parse_digits(10) else fail Refusal.depth
  Metres.of(number) else fail Refusal.depth
}

fn parse_cod(word: Str) -> Kilograms {
  number = word.parse_digits(10) else fail Refusal.cod
  Kilograms.of(number) else fail Refusal.cod
}
