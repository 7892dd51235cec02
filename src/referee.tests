// Three skippers act at random, while a referee who sees only their lines checks the rules in
// NOTES.md. It prices notes by README.md's words, and shares no code with the relay.
import random
import ./bench { Bench }
import ./expiry
import ./news

const fleet: List<Text> = ["ann", "bo", "cy"]

// Every note is in row 41. Its catch is unique, which lets the referee trace it.
data Slip { author: Text, id: Int, column: Int, depth: Int, day: Int, cod: Int }

data Boat {
  column: Int = 1,          // The plan is this one area, at 80 to 120 metres.
  next_line: Text? = none,  // The natural answer to the latest news.
  own: List<Slip> = [],
  last_id: Int = 0,
  private_ids: Set<Int> = Set(),
  received: List<Slip> = [],
  accepted: Set<Int> = Set(),
  quotes: Map<Int, Quote> = Map(),
  partners: Set<Text> = Set(),  // those that it has traded with
  offer: Int? = none,           // The one that it's in, by the latest news.
  turned_down: Text? = none,    // The line with a reason that it may be told, until its next news.
}

// What an offer told a boat when it was made.
data Quote { day: Int, partner: Text, gives: Int, ids: List<Int>, gets: Int, areas: Int }

fn Quote.text(self) -> Text {
  "WITH {@partner} GIVE {@gives} NOTES {@ids.map(id => "{id}").join(",")} GET {@gets} AREAS {@areas}"
}

fn Slip.text(self) -> Text { "41F{@column} {@depth} {date_of(@day)} {@cod}" }

type Referee {
  boats: Map<Text, Boat>,
  day: Int = 10,
  last_cod: Int = 900_000,
  last_offer: Int = 0,
  declined: Set<Int> = Set(),
}

fn is_same_haul(a: Slip, b: Slip) -> Bool {
  (a.column, a.depth, a.day) == (b.column, b.depth, b.day)
}

fn Referee.relevance(self, boat: Boat, slip: Slip) -> Int {
  depth_points = if slip.depth <= 120 { 4 } else { 3 }
  max(14 - (@day - slip.day), 0) * max(4 - (slip.column - boat.column).abs(), 0) * depth_points
}

fn Referee.worth(self, boat: Boat, bundle: [Slip]) -> Int {
  var best = Map<Int, Int>()
  for slip in bundle {
    var worth = @relevance(boat, slip)
    for held in (boat.own + boat.received).filter(other => other.column == slip.column) {
      share = if held.author == slip.author or is_same_haul(held, slip) { 1 } else { 2 }
      worth = min(worth, @relevance(boat, slip) - @relevance(boat, held) / share)
    }

    best[slip.column] = max(best.get(slip.column) else 0, worth)
  }

  best.values().sum()
}

// The notes that an offer may list, which have nothing to do with what the receiver holds.
fn Referee.shortlist(self, giver: Boat, receiver: Boat) -> List<Int> {
  secrets = giver.own.filter(slip => giver.private_ids.has(slip.id))
  giver.own
    .filter(
      slip => @relevance(receiver, slip) > 0 and not secrets.any(it => is_same_haul(it, slip))
    )
    .map(slip => slip.id)
}

// Sends one random command, and returns all that the relay said in reply.
fn Referee.act(edit self, edit bench: Bench, edit rng: random.Rng, name: Text) -> Text {
  edit boat = @boats.get(name) else panic("{name} isn't in the fleet")
  id = boat.own.last()?.id else 1
  if rng.chance(0.8) and boat.next_line.take() is some(line) {
    return boat.send(edit bench, name, line)
  }

  match rng.below(19) {
    0..=4 => {
      @last_cod += 1
      (column, depth, day) = (rng.below(5), 100 + 30 * rng.below(2), @day - rng.below(3))
      reply = bench.send(name, "NOTE 41F{column} {depth} {date_of(day)} {@last_cod}")
      new_id = reply.trim_prefix("OK ").to_int() else panic("{reply}")
      boat.last_id += 1
      expect new_id == boat.last_id
      boat.own.push(Slip { author: name, id: new_id, column, depth, day, cod: @last_cod })
      reply
    }
    5 => {
      if not boat.own.is_empty() { boat.private_ids.add(id) }
      bench.send(name, "PRIVATE {id}")
    }
    6 => {
      _ = boat.own.pop()
      bench.send(name, "DROP {id}")
    }
    7 => {
      boat.column = rng.below(5)
      bench.send(name, "PLAN 80 120 41F{boat.column}")
    }
    8 => @cancel(
      edit bench,
      name,
      if rng.chance(0.3) { "" } else { "ask at {rng.below(1_000_000)}" },
    )
    9..=13 => bench.send(name, "TRADE {fleet[rng.below(3)]}")
    14 => {
      partner = fleet[rng.below(3)]
      reply = bench.send(name, "SAY {partner} hello")
      expect (reply == "OK") == boat.partners.has(partner)
      reply
    }
    15 => bench.send(name, "SEEK")
    16 => bench.send(name, "SEEK EXCEPT {fleet[rng.below(3)]}")
    else => boat.send(edit bench, name, "ACCEPT {max(@last_offer - rng.below(2), 1)}")
  }
}

fn Referee.cancel(edit self, edit bench: Bench, name: Text, reason: Str) -> Text {
  reply = bench.send(name, "CANCEL {reason}")
  offer = @boats[name].offer else return reply
  @declined.add(offer)
  partner = @boats[name].quotes[offer].partner
  is_told = reason != "" and @boats[name].partners.has(partner)
  if is_told {
    @boats[partner].turned_down = "ENDED {name} declined {reason}"
  }

  expect reply == if is_told or reason == "" { "OK" } else { "OK untold" }
  reply
}

fn Boat.send(edit self, edit bench: Bench, name: Str, line: Str) -> Text {
  reply = bench.send(name, line)
  if reply == "OK" and line.strip_prefix("ACCEPT ") is some(offer) { @accepted.add(number(offer)) }
  reply
}

fn date_of(day: Int) -> Text { "2027-03-{day.zero_pad(2)}" }

fn number(word: Str) -> Int { word.to_int() else panic("{word} isn't a number") }

fn Boat.follow_standing(edit self, line: Str) {
  words = line.words().list()
  if words[0] is "ASKED" | "NOTE" | "SAID" { return }
  @offer = if words is ["OFFER", offer, ..] { number(offer) } else { none }
  if @turned_down != line { @turned_down = none }
}

// Returns the notes that this news delivers, and checks that each may be delivered.
fn Referee.hear(edit self, name: Text, pushed: Str) -> List<Slip> {
  var delivered = List<Slip>()
  for line in pushed.lines() {
    @boats[name].follow_standing(line.trim_prefix("* "))
    match line.words().list() {
      [
        "*",
        "OFFER",
        offer,
        "WITH",
        partner,
        "GIVE",
        gives,
        _,
        _,
        "GET",
        gets,
        "AREAS",
        areas,
        ..,
      ] => {
        @last_offer = max(@last_offer, number(offer))
        ids = @shortlist(@boats[name], @boats[partner])
        _ = @boats[name].quotes.get_or_insert(number(offer), Quote {
          day: @day,
          partner,
          gives: number(gives),
          ids,
          gets: number(gets),
          areas: number(areas),
        })

        if not line.ends_with(" you") { @boats[name].next_line = "ACCEPT {offer}" }
      }
      ["*", "ASKED", asker] => @boats[name].next_line = "TRADE {asker}"
      ["*", "NOTE", offer, author, _, _, _, cod] => {
        (giver, receiver) = (@boats[author], @boats[name])
        slip = giver.own.first_where(own => own.cod == number(cod)) else panic("it was dropped")
        expect giver.accepted.has(number(offer)) and receiver.accepted.has(number(offer))
        expect not @declined.has(number(offer))
        expect giver.quotes[number(offer)].ids.has(slip.id)
        expect not giver.private_ids.has(slip.id)
        expect not (receiver.own + receiver.received).any(held => is_same_haul(held, slip))
        delivered.push(slip)
      }
      else => {}
    }
  }

  delivered
}

// Checks that deliveries come in an even pair, just as they were quoted, and records them.
fn Referee.settle(edit self, deliveries: [(Text, List<Slip>)]) {
  [(first, to_first), (second, to_second)] = deliveries else panic("only one bundle was released")
  (a, b) = (@worth(@boats[first], to_first), @worth(@boats[second], to_second))
  expect a > 0 and 10 * a >= 9 * b and 10 * b >= 9 * a
  for (name, partner, slips, gets, gives) in [
    (first, second, to_first, a, b),
    (second, first, to_second, b, a),
  ] {
    edit boat = @boats[name]
    quote = boat.quotes[boat.quotes.keys().max() else panic("{name} had no offer")]
    expect (quote.partner, quote.gives, quote.gets) == (partner, gives, gets)
    expect quote.areas == Set.of(slips.map(slip => slip.column)).size
    boat.received += slips
    boat.partners.add(partner)
  }
}

// Accounts for every word that a skipper is sent, so that nothing can be slipped into a line.
fn Referee.check_secrecy(self, name: Text, heard: Str) {
  lines = heard.lines()
  for at, line in lines {
    is_heading = at == 0 and line == "OK {lines.size - 1}"
    expect is_heading or may_be_told(@boats[name], line.trim_prefix("* "))
  }
}

fn may_be_told(boat: Boat, line: Str) -> Bool {
  match line.words().list() {
    ["OK"] | ["OK", "untold"] | ["IDLE"] | ["SEEKING"] => true
    ["OK", id] => id == "{boat.last_id}"
    ["OK", "80", "120", area] => area == "41F{boat.column}"
    ["ERR", why] => why.bytes.all(c => c is 'a'..='z' | '_')
    ["ASKING" | "ASKED", who] => fleet.has(who)
    ["ENDED", who, "uneven" | "declined" | "changed" | "lapsed"] => fleet.has(who)
    ["ENDED", ..] => boat.turned_down == line
    ["SAID", who, "hello"] => boat.partners.has(who)
    ["TRADED", offer, "WITH", who] => boat.quotes[number(offer)].partner == who
    ["OFFER", offer, ..] => ["nobody", "you", "them"].any(who => {
      line == "OFFER {offer} {boat.quotes[number(offer)].text()} ACCEPTED {who}"
    })
    [offer, _, "WITH", ..] => {
      quote = boat.quotes[number(offer)]
      line == "{offer} {date_of(quote.day)} {quote.text()}"
    }
    ["NOTE", offer, ..] =>
      boat.accepted.has(number(offer)) and boat.has_received(line.trim_prefix("NOTE {offer} "))
    [id, _, _, _, _, "shared" | "private"] =>
      boat.own.any(slip => slip.id == number(id) and line.cut_last(' ').0 == "{id} {slip.text()}")
    else => boat.has_received(line)
  }
}

fn Boat.has_received(self, line: Str) -> Bool {
  cod = line.cut_last(' ').1?.to_int()
  @received.any(slip => slip.cod == cod and line == "{slip.author} {slip.text()}")
}

// Returns the number of trades that were released.
fn play(seed: u64) -> Int {
  var rng = random.new(seed), bench = Bench {}, releases = 0
  var referee = Referee { boats: Map.of(fleet, name => (name, Boat {})) }
  var bookmarks = fleet.map(name => news.bookmark_at_sign_in(bench.state, name))
  for name in fleet { bench.send_all(name, ["PLAN 80 120 41F1"]) }

  for step in 0..400 {
    // The sweep comes a little after midnight, so some commands get in ahead of it.
    referee.day = 10 + step / 50
    bench.today = bench.today.with_day(referee.day)
    if step % 50 == 5 {
      for name in fleet {
        expiry.sweep(edit bench.state, name, bench.today)

        // Yesterday's offer has lapsed, though the news of that comes after the next command.
        edit boat = referee.boats[name]
        if boat.offer is some(offer) and boat.quotes[offer].day < referee.day { boat.offer = none }
      }
    }

    actor = fleet[rng.below(3)]
    reply = referee.act(edit bench, edit rng, actor)
    referee.check_secrecy(actor, reply)
    pushed = List.filled_by(3, i => news.catch_up(bench.state, fleet[i], edit bookmarks[i]))
    deliveries = List
      .filled_by(3, i => (fleet[i], referee.hear(fleet[i], pushed[i])))
      .filter(((_, slips)) => not slips.is_empty())
    if not deliveries.is_empty() {
      referee.settle(deliveries)
      releases += 1
    }

    if step % 10 == 0 {
      for query in ["NOTES", "PLAN"] { referee.check_secrecy(actor, bench.send(actor, query)) }
    }

    for i, name in fleet {
      referee.check_secrecy(name, pushed[i])
      for query in ["STATUS", "TRADES", "READ {referee.last_offer}"] {
        referee.check_secrecy(name, bench.send(name, query))
      }
    }
  }

  releases
}

test "whatever skippers do, the rules hold" (seed: u64) {
  set_time_limit(120s)
  _ = play(seed)
}

test "the rules hold in a game where a CANCEL comes just after its offer lapsed" { _ = play(399) }

test "random skippers do reach trades" {
  set_time_limit(120s)
  expect List.filled_by(10, seed => play(u64(seed))).sum() >= 50
}

test "the referee notices an area, a depth or a date in any line" {
  slip = Slip { author: "ann", id: 1, column: 2, depth: 100, day: 10, cod: 900_001 }
  quote = Quote { day: 10, partner: "ann", gives: 224, ids: [1], gets: 208, areas: 1 }
  turned_down = "ENDED ann declined later"
  boat = Boat { last_id: 1, received: [slip], quotes: Map.of_pairs([(1, quote)]), turned_down }
  line = each(
    "OK",
    "ERR busy",
    "ASKED ann",
    "ENDED ann uneven",
    "ENDED ann declined",
    "ENDED ann declined later",
    "OFFER 1 {quote.text()} ACCEPTED you",
    "ann {slip.text()}",
  )
  expect may_be_told(boat, line)
  expect not may_be_told(boat, "{line} {each("41F3", "130", "2027-03-09")}")
}
