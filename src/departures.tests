import random
import server/scenarios { checkpoint, power_loss, send_sigterm, set_disk_fault, start }
import ./samples { anns_note, anns_offer, bos_note }
import ./scenes {
  ask_afresh, reach_offer, restart_with, send, send_all, standing_of, three_skippers, token,
  tokens_for, with_server,
}

with scenarios

test "an offer ends when a skipper's token is removed, and a new token doesn't revive it" {
  with_server(() => {
    reach_offer(accepted_by: each<List<Str>>(["bo"], ["ann"], []))
    restart_with(["ann", "cy"])
    greeting = send("ann", "LOGIN {token("ann")}")
    expect send("ann", "ACCEPT 1").starts_with("ERR no_offer ")
    expect greeting == "OK ann\n* ENDED bo left"
    expect send("ann", "READ 1").starts_with("ERR no_trade ")
    expect send("ann", "TRADE cy") == "OK\n* ASKING cy"

    restart_with(three_skippers)
    expect ask_afresh("bo", "STATUS") == "OK 1\nIDLE"
    expect ask_afresh("bo", "ACCEPT 1").starts_with("ERR no_offer ")
    expect ask_afresh("bo", "READ 1").starts_with("ERR no_trade ")
    expect ask_afresh("bo", "NOTES") == "OK 1\n1 {bos_note} shared"
    expect ask_afresh("bo", "PLAN") == "OK 80 120 50F0 50F1"
  })
}

test "requests by and for a skipper end when their token is removed, and others stay" {
  with_server(() => {
    for name in three_skippers { send_all(name, samples.logbook(name)) }
    for (name, partner) in [("bo", "ann"), ("cy", "bo"), ("ann", "cy")] {
      send_all(name, ["TRADE {partner}"])
    }

    restart_with(["ann", "cy"])
    expect ask_afresh("ann", "STATUS") == "OK 1\nASKING cy"
    expect ask_afresh("cy", "STATUS") == "OK 2\nENDED bo left\nASKED ann"
    expect ask_afresh("cy", "TRADE ann\nSTATUS")
      == "OK\nOK 1\nOFFER 1 WITH ann GIVE 224 NOTES 1 GET 224 AREAS 1 ACCEPTED nobody"
  })
}

// One skipper asks for another or seeks, the other may too, and then either may accept. A request
// may be refused. Each meeting needs a row of areas of its own, so that its notes are news.
fn meet_at_random(edit rng: random.Rng, fleet: [Text], row: Int) {
  name = fleet[rng.below(fleet.size)]
  others = three_skippers.filter(other => other != name)
  partner = others[rng.below(others.size)]
  askers = if fleet.has(partner) and rng.chance(0.6) { 2 } else { 1 }
  sides = [(name, partner, "F", "G"), (partner, name, "G", "F")]
  for (asker, asked, wants, has) in sides[..askers] {
    request = if rng.chance(0.25) { "SEEK" } else { "TRADE {asked}" }
    _ = ask_afresh(asker, "PLAN 80 120 {row}{wants}4\nNOTE {row}{has}4 100 2027-03-01 1\n{request}")
  }

  for skipper in fleet {
    if standing_of(skipper).words().list() is ["OFFER", id, ..] and rng.chance(0.5) {
      send_all(skipper, ["ACCEPT {id}"])
    }
  }
}

fn belongings_of(name: Str) -> Text {
  ids = ask_afresh(name, "TRADES").lines()[1..].map(line => Text(line.cut(' ').0))
  ask_afresh(name, "NOTES\nPLAN\nTRADES{ids.map(id => "\nREAD {id}").join("")}")
}

// Where a skipper should stand once the relay has started with that fleet.
fn standing_after_restart(name: Text, standing: Text, fleet: [Text]) -> Text {
  partner = match standing.words().list() {
    ["ASKING", partner] | ["OFFER", _, "WITH", partner, ..] => Text(partner)
    ["SEEKING"] if not fleet.has(name) => return "IDLE"
    else => return standing
  }

  if not fleet.has(name) { return "IDLE" }
  if fleet.has(partner) { standing } else { "ENDED {partner} left" }
}

test "whoever leaves or returns, nobody waits for one who has left, and all else stays" (
  seed: u64,
) {
  set_time_limit(120s)
  with_server(() => {
    var rng = random.new(seed), fleet = copy three_skippers
    var standings = Map<Text, Text>(), belongings = Map<Text, Text>()
    for round in 0..10 {
      for meeting in 0..rng.below(4) { meet_at_random(edit rng, fleet, 10 + 3 * round + meeting) }
      for name in fleet {
        standings[name] = standing_of(name)
        belongings[name] = belongings_of(name)
      }

      // Up to two are left out. Everyone is back at the end, to show what became of them.
      absent = if round < 9 { List.filled_by(rng.below(3), _ => rng.below(3)) } else { [] }
      fleet = three_skippers.filter(name => not absent.any(at => three_skippers[at] == name))
      if rng.chance(0.5) { power_loss() } else { send_sigterm() }
      start([tokens_for(fleet)])

      for name in three_skippers {
        standings[name] = standing_after_restart(name, standings[name], fleet)
      }

      for name in fleet {
        askers = three_skippers.filter(other => standings[other] == "ASKING {name}")
        expect ask_afresh(name, "STATUS").lines()[1..].join("; ")
          == ([standings[name]] + askers.map(asker => "ASKED {asker}")).join("; ")
        expect belongings_of(name) == belongings[name]
      }
    }
  })
}

test "a released trade and its chat outlast a skipper's token" {
  with_server(() => {
    reach_offer(accepted_by: ["ann", "bo"])
    send_all("bo", ["SAY ann hello"])
    restart_with(["ann", "cy"])
    expect standing_of("ann") == "TRADED 1 WITH bo"
    expect ask_afresh("ann", "READ 1") == "OK 1\nbo {bos_note}"
    history = ask_afresh("ann", "CHAT bo")
    expect history.starts_with("OK 1\n") and history.ends_with(" bo hello")
    send_all("ann", ["SAY bo goodbye"])

    restart_with(three_skippers)
    expect standing_of("bo") == "TRADED 1 WITH ann"
    expect ask_afresh("bo", "READ 1") == "OK 1\nann {anns_note}"
    expect ask_afresh("bo", "CHAT ann").ends_with(" ann goodbye")
  })
}

test "a new token for the same name ends nothing, and nor does a third skipper's leaving" {
  with_server(() => {
    reach_offer(accepted_by: ["bo"])
    send_sigterm()
    start(["{tokens_for(["ann"])},bo:{token("new")}"])
    expect standing_of("ann") == "{anns_offer} ACCEPTED them"
    expect ask_afresh("ann", "ACCEPT 1\nREAD 1") == "OK\nOK 1\nbo {bos_note}"
    expect send("bo", "LOGIN {token("new")}") == "OK bo\n* TRADED 1 WITH ann"
  })
}

test "two skippers who leave together both come back idle" {
  with_server(() => {
    reach_offer(accepted_by: ["bo"])
    restart_with(["cy"])
    restart_with(three_skippers)
    for name in ["ann", "bo"] { expect standing_of(name) == "IDLE" }
  })
}

test "the relay doesn't serve until it has saved the end of a removed skipper's offer" {
  with_server(() => {
    reach_offer(accepted_by: ["bo"])
    send_sigterm()
    set_disk_fault(each(:full, :error))
    since = checkpoint()
    start([tokens_for(["ann", "cy"])])
    expect since.exit_codes() == [1] and not since.output().contains("listening")

    set_disk_fault(:ok)
    start([tokens_for(["ann", "cy"])])
    expect standing_of("ann") == "ENDED bo left"
  })
}

test "with nothing to end, the relay starts on a full disk" {
  with_server(() => {
    reach_offer(accepted_by: ["bo"])
    send_sigterm()
    set_disk_fault(:full)
    start([tokens_for(["ann", "bo"])])
    expect standing_of("ann").starts_with("OFFER 1 ")
  })
}

test "whatever fails as the relay starts, a removed skipper's offer isn't released" {
  with_server(() => {
    reach_offer(accepted_by: ["bo"])
    send_sigterm()
    simulate(() => {
      start([tokens_for(["ann", "cy"])])
      _ = send("ann", "LOGIN {token("ann")}\nACCEPT 1")
    })

    expect ask_afresh("ann", "STATUS\nTRADES") == "OK 1\nENDED bo left\nOK 0"
  })
}
