import random
import ./bench { Bench }
import ./news
import ./samples { four_skippers, new_offer }

test "a SEEK replaces a request, and CANCEL or TRADE ends it" {
  var bench = Bench.with_logbooks()
  bench.send_all("ann", ["TRADE bo", "seek"])
  expect (bench.status("ann"), bench.status("bo")) == ("SEEKING", "IDLE")

  (line, standing) = each(("CANCEL", "IDLE"), ("TRADE cy", "ASKING cy"))
  bench.send_all("ann", [line])
  expect bench.status("ann") == standing
}

test "a SEEK never lapses, and outlasts a change of notes or plan" {
  var bench = Bench.with_logbooks()
  bench.send_all("ann", ["SEEK", "PRIVATE 1", "NOTE 50F1 90 2027-03-01 5", "PLAN 1 2 01A0"])
  bench.sweep_on_day(400)
  expect bench.status("ann") == "SEEKING"
}

test "a SEEK needs good names, a plan, no open offer and room, in that order" {
  var bench = Bench {}
  bench.add_release("ann", 1, "cy", 5_000)
  for (line, reason) in [
    ("SEEK zed bo", "usage"),
    ("SEEK EXCEPT bo Cy", "no_skipper"),
    ("SEEK EXCEPT bo ann", "yourself"),
    ("SEEK EXCEPT bo bo", "no_plan"),
  ] {
    expect bench.send("ann", line) == "ERR {reason}"
  }

  bench = Bench.with_logbooks()
  bench.send_all("ann", ["TRADE bo"])
  bench.send_all("bo", ["TRADE ann"])
  count = each(4_999, 5_000)
  bench.add_release("ann", 1, "cy", count)
  expect bench.send("ann", "SEEK") == "ERR busy"

  bench.send_all("ann", ["CANCEL"])
  expect (bench.send("ann", "SEEK"), bench.status("ann"))
    == if count == 5_000 { ("ERR trades_full", "ENDED bo declined") } else { ("OK", "SEEKING") }
}

test "a tie goes to the first name, whoever was seeking first" {
  var bench = Bench.with_logbooks()
  bench.send_all("bo", ["NOTE 41F2 100 2027-03-01 1200"])
  for name in each(["bo", "cy", "di", "ann"], ["di", "cy", "bo", "ann"]) {
    bench.send_all(name, ["SEEK"])
  }

  expect bench.status("ann") == new_offer(1, "bo")
}

test "a capital letter comes first in a tie" {
  tries = ["bo", "Cy", "al"].map(partner => Try { partner, worth: 224 })
  expect best_partner(tries) == "Cy"
}

test "the smaller bundle decides, whichever of the two it is" {
  var bench = Bench.with_logbooks()
  bench.send_all("ann", ["NOTE 60F0 100 2027-02-28 1"])

  // With Bo she would give 208 for 208, and with Cy either 208 for 224 or 224 for 208.
  bench.send_all("bo", ["PLAN 80 120 60F0", "SEEK"])
  bench.send_all(
    "cy",
    each<List<Text>>(["PLAN 80 120 60F0"], ["DROP 1", "NOTE 41F2 100 2027-02-28 1"]),
  )
  for name in ["cy", "ann"] { bench.send_all(name, ["SEEK"]) }
  expect bench.status("bo") == new_offer(1, "ann", 208, 208)
}

test "a SEEK tries those who are asking for its sender, and not those who ask for others" {
  var bench = Bench.with_logbooks()
  bench.send_all("bo", ["TRADE ann"])
  bench.send_all("cy", ["TRADE di"])
  bench.send_all("ann", ["SEEK"])
  expect (bench.status("ann"), bench.status("cy")) == (new_offer(1, "bo", gets: 208), "ASKING di")
}

test "a pair is passed over once either holds 1,000 notes from the other" {
  var bench = Bench.with_logbooks()
  count = each(999, 1_000)
  bench.add_release("ann", 50, "bo", count)
  [first, second] = each(["ann", "bo"], ["bo", "ann"])
  for name in [first, second] { bench.send_all(name, ["SEEK"]) }
  expect bench.status("ann")
    == if count == 1_000 { "SEEKING" } else { new_offer(2, "bo", gets: 208) }
}

// After this, Di has an even trade of 224 with Ann.
const dis_second_attempt: List<Text> = ["DROP 1", "NOTE 41F2 100 2027-03-01 7", "PLAN 80 120 50F0"]

test "a miss ends a request by name, and an even trade that isn't the best leaves it" {
  var bench = Bench.with_logbooks()
  for name in ["di", "bo"] { bench.send_all(name, ["TRADE ann"]) }
  for name in ["cy", "ann"] { bench.send_all(name, ["SEEK"]) }
  expect bench.status("ann") == "{new_offer(1, "cy")}; ASKED bo"
  expect (bench.status("di"), bench.status("bo")) == ("ENDED ann uneven", "ASKING ann")
}

test "a miss counts against both SEEKs, until each has been replaced" {
  var bench = Bench.with_logbooks()
  for name in each(["di", "ann"], ["ann", "di"]) { bench.send_all(name, ["SEEK"]) }
  bench.send_all("di", dis_second_attempt)
  bench.sweep_on_day(0)

  [first, second] = each(["di", "ann"], ["ann", "di"])
  bench.send_all(first, ["SEEK", "SEEK", "CANCEL", "SEEK"])
  expect (bench.status("ann"), bench.status("di")) == ("SEEKING", "SEEKING")
  bench.send_all(second, ["SEEK"])
  expect bench.status("ann") == new_offer(1, "di")
}

test "a miss counts against a seeker even if the sender gets an offer with someone else" {
  var bench = Bench.with_logbooks()
  for name in ["di", "cy", "ann"] { bench.send_all(name, ["SEEK"]) }
  bench.send_all("di", dis_second_attempt)
  bench.send_all("ann", ["CANCEL", "SEEK"])
  expect (bench.status("ann"), bench.status("di")) == ("SEEKING", "SEEKING")
}

test "the sweep forgets the misses of a SEEK that has ended, and no others" {
  var bench = Bench.with_logbooks()
  for name in ["di", "ann"] { bench.send_all(name, ["SEEK"]) }
  bench.send_all("di", ["CANCEL"])
  bench.sweep_on_day(400)
  expect bench.state.bars.all().keys() == [("ann", "di")]
}

test "a TRADE that misses a seeker can't be tried again with other notes" {
  var bench = Bench.with_logbooks()
  bench.send_all("ann", ["SEEK"])
  bench.send_all("di", ["TRADE ann"])
  bench.send_all("di", dis_second_attempt)
  bench.send_all("di", ["SEEK", "TRADE ann", "TRADE ann"])
  expect (bench.status("ann"), bench.status("di")) == ("SEEKING; ASKED di", "ASKING ann")

  // Once she asks for Di by name, they trade as any two do.
  bench.send_all("ann", ["TRADE di"])
  expect bench.status("ann") == new_offer(1, "di")
}

test "a TRADE replaces its sender's SEEK, and that SEEK's misses with it" {
  var bench = Bench.with_logbooks()
  for name in ["di", "ann", "ann"] { bench.send_all(name, ["SEEK"]) }
  bench.send_all("di", ["TRADE ann"])
  expect (bench.status("ann"), bench.status("di")) == ("SEEKING", "ENDED ann uneven")
}

test "a seeker who holds 1,000 notes from a partner is never tried with them" {
  var bench = Bench.with_logbooks()
  bench.add_release("ann", 50, "bo", 1_000)
  for name in ["ann", "bo"] { bench.send_all(name, ["SEEK"]) }
  expect (bench.status("ann"), bench.status("bo")) == ("SEEKING", "SEEKING")
  expect bench.send("ann", "TRADE bo") == "ERR partner_full"

  for (name, line) in [("bo", "TRADE ann"), ("ann", "SEEK")] {
    bench.send_all(name, [line])
    expect (bench.status("ann"), bench.status("bo")) == ("SEEKING; ASKED bo", "ASKING ann")
  }

  bench.send_all("cy", ["SEEK"])
  expect bench.status("cy") == new_offer(2, "ann")
}

test "being passed over is no miss, and repeating the TRADE tries nobody" {
  var bench = Bench.with_logbooks()
  bench.add_release("ann", 50, "bo", 1_000)
  bench.send_all("ann", ["SEEK"])
  bench.send_all("bo", ["TRADE ann"])
  bench.sweep_on_day(31)
  bench.send_all("ann", ["NOTE 50F0 100 2027-04-01 1"])
  bench.send_all("bo", ["NOTE 41F2 100 2027-04-01 1", "TRADE ann"])
  expect bench.status("bo") == "ASKING ann"

  bench.send_all("bo", ["CANCEL", "TRADE ann"])
  expect bench.status("bo").starts_with("OFFER 2 WITH ann ")
}

test "an exception holds whoever asks, and a refused SEEK leaves it" {
  var bench = Bench.with_logbooks()
  for (name, line) in [("cy", "SEEK"), ("ann", "seek except cy"), ("cy", "SEEK")] {
    bench.send_all(name, [line])
  }

  expect (bench.status("ann"), bench.status("cy")) == ("SEEKING", "SEEKING")
  for (line, reason) in [
    ("SEEK bo", "usage"),
    ("SEEK EXCEPT", "usage"),
    ("SEEK EXCEPT ann zed", "no_skipper"),
    ("SEEK EXCEPT ann", "yourself"),
  ] {
    expect bench.send("ann", line) == "ERR {reason}"
  }

  bench.send_all("cy", ["TRADE ann"])
  expect bench.status("cy") == "ASKING ann"
  bench.send_all("bo", ["SEEK"])
  expect bench.status("bo") == new_offer(1, "ann", gives: 208)
}

test "an exception is no miss, and ends with its SEEK" {
  var bench = Bench.with_logbooks()
  bench.send_all("cy", [each("SEEK", "TRADE ann")])
  bench.send_all("ann", ["SEEK EXCEPT di cy", each("SEEK", "SEEK EXCEPT bo", "TRADE cy")])
  expect bench.status("ann") == new_offer(1, "cy")
}

// ## A plain model
// It follows README.md's words, and prices a pair by having them ask for each other on a copy of
// the relay.

data Boat {
  standing: Text = "IDLE",  // An offer is just "OFFER partner".
  excepted: List<Text> = [],
  missed: List<Text> = [],
  has_news: Bool = false,
}

type Model {
  boats: Map<Text, Boat>,
  full_pair: (Text, Text),    // The first holds 1,000 notes from the second, so they get no offer.
  chats: List<(Text, Text)>,  // The pairs who have traded.
  offers: Int = 0,
  misses: Int = 0,
}

fn smaller_worth(take bench: Bench, first: Str, second: Str) -> Int? {
  for name in [first, second] { _ = bench.send(name, "CANCEL") }
  bench.send_all(first, ["TRADE {second}"])
  bench.send_all(second, ["TRADE {first}"])
  ["OFFER", _, _, _, _, gives, _, _, _, gets, ..] =
    bench.status(first).words().list() else return none
  min(gives.to_int() else panic("{gives}"), gets.to_int() else panic("{gets}"))
}

fn Model.stand(edit self, name: Text, standing: Text, excepted: List<Text> = []) {
  @boats[name] = Boat { standing, excepted, has_news: true }
}

fn Model.is_passed_over(self, first: Text, second: Text) -> Bool {
  [(first, second), (second, first)].any(((one, other)) => {
    @boats[one].excepted.has(other) or @boats[one].missed.has(other) or @full_pair == (one, other)
  })
}

// `others` is in ASCII order.
fn Model.try_with(edit self, bench: Bench, name: Text, others: [Text]) {
  var best: Text? = none, most = 0
  for other in others {
    worth = smaller_worth(copy bench, name, other) else {
      @misses += 1
      for (one, partner) in [(name, other), (other, name)] {
        if @boats[one].standing == "SEEKING" {
          @boats[one].missed.push(partner)
        } else {
          @stand(one, "ENDED {partner} uneven")
        }
      }

      continue
    }

    if worth > most { (best, most) = (other, worth) }
  }

  partner = best else return
  @offers += 1
  @stand(name, "OFFER {partner}")
  @stand(partner, "OFFER {name}")
}

fn Model.seek(edit self, bench: Bench, name: Text, excepted: List<Text>) -> Text {
  if excepted.has(name) { return "ERR yourself" }
  if @boats[name].standing.starts_with("OFFER") { return "ERR busy" }
  @stand(name, "SEEKING", excepted)
  waiting = four_skippers.filter(other => {
    other != name and ["SEEKING", "ASKING {name}"].has(@boats[other].standing)
  })

  @try_with(bench, name, waiting.filter(other => not @is_passed_over(name, other)))
  "OK"
}

fn Model.ask(edit self, bench: Bench, name: Text, partner: Text) -> Text {
  if partner == name { return "ERR yourself" }
  if @boats[name].standing.starts_with("OFFER") { return "ERR busy" }
  if @full_pair == (name, partner) { return "ERR partner_full" }
  if @boats[name].standing == "ASKING {partner}" { return "OK" }
  @stand(name, "ASKING {partner}")
  theirs = @boats[partner].standing
  if theirs == "ASKING {name}" or (theirs == "SEEKING" and not @is_passed_over(name, partner)) {
    @try_with(bench, name, [partner])
  }

  "OK"
}

fn Model.change_logbook(edit self, name: Text) {
  partner = Text(@boats[name].standing.strip_prefix("OFFER ") else return)
  @stand(name, "ENDED {partner} changed")
  @stand(partner, "ENDED {name} changed")
}

fn Model.cancel(edit self, name: Text, reason: Str = "") -> Text {
  if @boats[name].standing.strip_prefix("OFFER ") is some(offered) {
    partner = Text(offered)
    @stand(name, "ENDED {partner} declined")
    is_told =
      1 <= reason.size <= 80 and (@chats.has((name, partner)) or @chats.has((partner, name)))
    @stand(
      partner,
      if is_told { "ENDED {name} declined {reason}" } else { "ENDED {name} declined" },
    )
    return if is_told or reason == "" { "OK" } else { "OK untold" }
  }

  if @boats[name].standing.cut(' ').0 is not "SEEKING" | "ASKING" { return "ERR no_offer" }
  @stand(name, "IDLE")
  "OK"
}

// One skipper does something at random, both in the model and at the relay.
fn Model.act(edit self, edit bench: Bench, edit rng: random.Rng) {
  (name, other) = (four_skippers[rng.below(4)], four_skippers[rng.below(4)])
  (line, reply) = match rng.below(11) {
    0..=1 => ("SEEK", @seek(bench, name, []))
    2 => ("SEEK EXCEPT {other}", @seek(bench, name, [other]))
    3..=5 => ("TRADE {other}", @ask(bench, name, other))
    6 => ("CANCEL", @cancel(name))
    7..=8 => {
      reason = "not  now {rng.below(1_000)}".pad_end(78 + rng.below(4), '!')
      ("CANCEL {reason}", @cancel(name, reason))
    }
    else => {
      @change_logbook(name)
      for note in bench.send(name, "NOTES").lines()[1..] {
        bench.send_all(name, ["DROP {note.cut(' ').0}"])
      }

      // Two skippers have an even trade if each has a note where the other means to fish.
      (wants, has) = if rng.chance(0.5) { ("41F2", "50F0") } else { ("50F0", "41F2") }
      bench.send_all(name, ["NOTE {has} 100 2027-02-{26 + rng.below(3)} 1"])
      ("PLAN 80 120 {wants}", "OK")
    }
  }

  expect bench.send(name, line) == reply
}

fn play(seed: u64) -> Model {
  var rng = random.new(seed), bench = Bench.with_logbooks()
  full_pair = (four_skippers[rng.below(4)], four_skippers[rng.below(4)])
  if full_pair.0 != full_pair.1 { bench.add_release(full_pair.0, 1, full_pair.1, 1_000) }
  var model = Model {
    boats: Map.of(four_skippers, name => (name, Boat {})),
    full_pair,
    chats: [full_pair],
  }

  for at, name in four_skippers {
    for other in four_skippers[..at] {
      if rng.chance(0.5) or [(name, other), (other, name)].has(full_pair) { continue }
      bench.add_release(name, 1, other, 1)
      model.chats.push((name, other))
    }
  }

  var bookmarks = four_skippers.map(name => news.bookmark_at_sign_in(bench.state, name))

  for _ in 0..100 {
    model.act(edit bench, edit rng)
    if rng.chance(0.1) { bench.sweep_on_day(0) }
    for at, name in four_skippers {
      status = bench.send(name, "STATUS").lines()
      standing = status[1].words().list()
      expect model.boats[name].standing
        == if standing is ["OFFER", _, _, partner, ..] { "OFFER {partner}" } else { status[1] }
      askers = four_skippers.filter(other => model.boats[other].standing == "ASKING {name}")
      expect status[2..].join("; ") == askers.map(asker => "ASKED {asker}").join("; ")

      heard = news.catch_up(bench.state, name, edit bookmarks[at])
      new_askers = askers.filter(asker => model.boats[asker].has_news)
      expect heard
        == (if model.boats[name].has_news { "* {status[1]}\n" } else { "" })
          + new_askers.map(asker => "* ASKED {asker}\n").join("")
    }

    for name in four_skippers { model.boats[name].has_news = false }
  }

  model
}

test "whatever skippers ask, every reply, standing and line of news is the model's" (seed: u64) {
  set_time_limit(120s)
  _ = play(seed)
}

test "random seekers do reach offers and misses" {
  set_time_limit(120s)
  games = List.filled_by(10, seed => play(u64(seed)))
  expect games.sum(game => game.offers) >= 30 and games.sum(game => game.misses) >= 30
}
