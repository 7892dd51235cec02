// A plain model of TRADE, SEEK and CANCEL, which four skippers send at random. It follows
// README.md's words, and prices a pair by having them ask for each other on a copy of the relay.
import random
import ./bench { Bench }
import ./news
import ./samples { four_skippers }

data Boat {
  standing: Text = "IDLE",  // An offer is just "OFFER partner".
  excepted: List<Text> = [],
  missed: List<Text> = [],
  has_news: Bool = false,
}

type Model {
  boats: Map<Text, Boat>,
  full_pair: (Text, Text),    // The first holds 1,000 notes from the second, so they get no offer.
  chats: List<(Text, Text)>,  // The pairs who have traded.
  offers: Int = 0,
  misses: Int = 0,
}

fn smaller_worth(take bench: Bench, first: Str, second: Str) -> Int? {
  for name in [first, second] { _ = bench.send(name, "CANCEL") }
  bench.send_all(first, ["TRADE {second}"])
  bench.send_all(second, ["TRADE {first}"])
  ["OFFER", _, _, _, _, gives, _, _, _, gets, ..] =
    bench.status(first).words().list() else return none
  min(gives.to_int() else panic("{gives}"), gets.to_int() else panic("{gets}"))
}

fn Model.stand(edit self, name: Text, standing: Text, excepted: List<Text> = []) {
  @boats[name] = Boat { standing, excepted, has_news: true }
}

fn Model.is_passed_over(self, first: Text, second: Text) -> Bool {
  [(first, second), (second, first)].any(((one, other)) => {
    @boats[one].excepted.has(other) or @boats[one].missed.has(other) or @full_pair == (one, other)
  })
}

// `others` is in ASCII order.
fn Model.try_with(edit self, bench: Bench, name: Text, others: [Text]) {
  var best: Text? = none, most = 0
  for other in others {
    worth = smaller_worth(copy bench, name, other) else {
      @misses += 1
      for (one, partner) in [(name, other), (other, name)] {
        if @boats[one].standing == "SEEKING" {
          @boats[one].missed.push(partner)
        } else {
          @stand(one, "ENDED {partner} uneven")
        }
      }

      continue
    }

    if worth > most { (best, most) = (other, worth) }
  }

  partner = best else return
  @offers += 1
  @stand(name, "OFFER {partner}")
  @stand(partner, "OFFER {name}")
}

fn Model.seek(edit self, bench: Bench, name: Text, excepted: List<Text>) -> Text {
  if excepted.has(name) { return "ERR yourself" }
  if @boats[name].standing.starts_with("OFFER") { return "ERR busy" }
  @stand(name, "SEEKING", excepted)
  waiting = four_skippers.filter(other => {
    other != name and ["SEEKING", "ASKING {name}"].has(@boats[other].standing)
  })

  @try_with(bench, name, waiting.filter(other => not @is_passed_over(name, other)))
  "OK"
}

fn Model.ask(edit self, bench: Bench, name: Text, partner: Text) -> Text {
  if partner == name { return "ERR yourself" }
  if @boats[name].standing.starts_with("OFFER") { return "ERR busy" }
  if @full_pair == (name, partner) { return "ERR partner_full" }
  if @boats[name].standing == "ASKING {partner}" { return "OK" }
  @stand(name, "ASKING {partner}")
  theirs = @boats[partner].standing
  if theirs == "ASKING {name}" or (theirs == "SEEKING" and not @is_passed_over(name, partner)) {
    @try_with(bench, name, [partner])
  }

  "OK"
}

fn Model.change_logbook(edit self, name: Text) {
  partner = Text(@boats[name].standing.strip_prefix("OFFER ") else return)
  @stand(name, "ENDED {partner} changed")
  @stand(partner, "ENDED {name} changed")
}

fn Model.cancel(edit self, name: Text, reason: Str = "") -> Text {
  if @boats[name].standing.strip_prefix("OFFER ") is some(offered) {
    partner = Text(offered)
    @stand(name, "ENDED {partner} declined")
    is_told =
      1 <= reason.size <= 80 and (@chats.has((name, partner)) or @chats.has((partner, name)))
    @stand(
      partner,
      if is_told { "ENDED {name} declined {reason}" } else { "ENDED {name} declined" },
    )
    return if is_told or reason == "" { "OK" } else { "OK untold" }
  }

  if @boats[name].standing.cut(' ').0 is not "SEEKING" | "ASKING" { return "ERR no_offer" }
  @stand(name, "IDLE")
  "OK"
}

// One skipper does something at random, both in the model and at the relay.
fn Model.act(edit self, edit bench: Bench, edit rng: random.Rng) {
  (name, other) = (four_skippers[rng.below(4)], four_skippers[rng.below(4)])
  (line, reply) = match rng.below(11) {
    0..=1 => ("SEEK", @seek(bench, name, []))
    2 => ("SEEK EXCEPT {other}", @seek(bench, name, [other]))
    3..=5 => ("TRADE {other}", @ask(bench, name, other))
    6 => ("CANCEL", @cancel(name))
    7..=8 => {
      reason = "not  now {rng.below(1_000)}".pad_end(78 + rng.below(4), '!')
      ("CANCEL {reason}", @cancel(name, reason))
    }
    else => {
      @change_logbook(name)
      for note in bench.send(name, "NOTES").lines()[1..] {
        bench.send_all(name, ["DROP {note.cut(' ').0}"])
      }

      // Two skippers have an even trade if each has a note where the other means to fish.
      (wants, has) = if rng.chance(0.5) { ("41F2", "50F0") } else { ("50F0", "41F2") }
      bench.send_all(name, ["NOTE {has} 100 2027-02-{26 + rng.below(3)} 1"])
      ("PLAN 80 120 {wants}", "OK")
    }
  }

  expect bench.send(name, line) == reply
}

fn play(seed: u64) -> Model {
  var rng = random.new(seed), bench = Bench.with_logbooks()
  full_pair = (four_skippers[rng.below(4)], four_skippers[rng.below(4)])
  if full_pair.0 != full_pair.1 { bench.add_release(full_pair.0, 1, full_pair.1, 1_000) }
  var model = Model {
    boats: Map.of(four_skippers, name => (name, Boat {})),
    full_pair,
    chats: [full_pair],
  }

  for at, name in four_skippers {
    for other in four_skippers[..at] {
      if rng.chance(0.5) or [(name, other), (other, name)].has(full_pair) { continue }
      bench.add_release(name, 1, other, 1)
      model.chats.push((name, other))
    }
  }

  var bookmarks = four_skippers.map(name => news.bookmark_at_sign_in(bench.state, name))

  for _ in 0..100 {
    model.act(edit bench, edit rng)
    if rng.chance(0.1) { bench.sweep_on_day(0) }
    for at, name in four_skippers {
      status = bench.send(name, "STATUS").lines()
      standing = status[1].words().list()
      expect model.boats[name].standing
        == if standing is ["OFFER", _, _, partner, ..] { "OFFER {partner}" } else { status[1] }
      askers = four_skippers.filter(other => model.boats[other].standing == "ASKING {name}")
      expect status[2..].join("; ") == askers.map(asker => "ASKED {asker}").join("; ")

      heard = news.catch_up(bench.state, name, edit bookmarks[at])
      new_askers = askers.filter(asker => model.boats[asker].has_news)
      expect heard
        == (if model.boats[name].has_news { "* {status[1]}\n" } else { "" })
          + new_askers.map(asker => "* ASKED {asker}\n").join("")
    }

    for name in four_skippers { model.boats[name].has_news = false }
  }

  model
}

test "whatever skippers ask, every reply, standing and line of news is the model's" (seed: u64) {
  set_time_limit(120s)
  _ = play(seed)
}

test "random seekers do reach offers and misses" {
  set_time_limit(120s)
  games = List.filled_by(10, seed => play(u64(seed)))
  expect games.sum(game => game.offers) >= 30 and games.sum(game => game.misses) >= 30
}
