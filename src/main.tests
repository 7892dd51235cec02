// These tests run the real main on a simulated network, disk and clock. They start on 2027-03-01.
import tasks
import server/scenarios {
  checkpoint, close, power_loss, send_sigterm, set_disk_fault, start, wait, write_bytes,
}
import ./samples { anns_note, anns_offer, bos_note, bos_offer }
import ./scenes {
  ask_afresh, lodge_logbooks, reach_last_acceptance, receive, send, sign_in, token, with_server,
}

with scenarios

// Every scene starts here, since only this file can name main.
pub fn run_relay(tokens: Text, scene: fn()) {
  scenarios.run(main, settings: ["--listen", "127.0.0.1:8090", tokens], scene)
}

test "a stranger is turned away, and their later lines aren't run" {
  with_server(() => {
    first = each("NOTES", "LOGIN ann", "LOGIN {token("dee")}", "")
    reply = write_bytes("stranger", "{first}\nLOGIN {token("ann")}\n", 1s)
    expect reply.bytes() == "ERR login begin with LOGIN and your token\n"
    expect reply.is_closed()
  })
}

test "a skipper's notes are their own, and outlast a power failure" {
  with_server(() => {
    sign_in("ann")
    expect send("ann", "NOTE 41F2 90 2027-03-01 350") == "OK 1"

    power_loss()
    start([])
    expect send("later", "LOGIN {token("ann")}") == "OK ann"
    expect send("later", "NOTES") == "OK 1\n1 41F2 90 2027-03-01 350 shared"
    sign_in("bo")
    expect send("bo", "NOTES") == "OK 0"
  })
}

test "a note that can't be saved is refused" {
  with_server(() => {
    sign_in("ann")
    set_disk_fault(:full)
    expect send("ann", "NOTE 41F2 90 2027-03-01 350").starts_with("ERR unsaved ")
    expect send("ann", "NOTES") == "OK 0"
  })
}

test "a typo keeps the connection, and QUIT or an overlong line ends it" {
  with_server(() => {
    sign_in("ann")
    expect send("ann", "NOETS").starts_with("ERR unknown ")
    quit = write_bytes("ann", "quit\r\n", 1s)
    expect quit.bytes() == "OK\n" and quit.is_closed()

    sign_in("bo")
    overlong = write_bytes("bo", "{"x".repeat(513)}\n", 1s)
    expect overlong.bytes() == "* BYE that line is too long\n" and overlong.is_closed()
  })
}

test "a shutdown doesn't wait for an idle skipper" {
  with_server(() => {
    sign_in("ann")
    since = checkpoint()
    send_sigterm()
    expect since.exit_codes() == [0]
    expect checkpoint().at - since.at < 1000
  })
}

// Returns whether trade 1 was released, and fails unless that's so for both or for neither.
fn is_released_to_both() -> Bool {
  (anns, bos) = (ask_afresh("ann", "READ 1"), ask_afresh("bo", "READ 1"))
  if anns.starts_with("ERR no_trade ") and bos.starts_with("ERR no_trade ") { return false }
  expect (anns, bos) == ("OK 1\nbo {bos_note}", "OK 1\nann {anns_note}")
  true
}

test "each step is announced, both bundles arrive at the last, and a third skipper hears nothing" {
  with_server(() => {
    sign_in("cy")
    lodge_logbooks(["ann", "bo"])
    expect send("ann", "TRADE bo") == "OK\n* ASKING bo"
    expect receive("bo") == "* ASKED ann"
    expect send("bo", "TRADE ann") == "OK\n* {bos_offer} ACCEPTED nobody"
    expect receive("ann") == "* {anns_offer} ACCEPTED nobody"
    expect send("ann", "ACCEPT 1") == "OK\n* {anns_offer} ACCEPTED you"
    expect receive("bo") == "* {bos_offer} ACCEPTED them"

    wait(20m)
    expect send("bo", "ACCEPT 1") == "OK\n* NOTE 1 ann {anns_note}\n* TRADED 1 WITH ann"
    expect receive("ann") == "* NOTE 1 bo {bos_note}\n* TRADED 1 WITH bo"
    expect receive("cy") == ""
  })
}

test "a skipper whose link dropped hears of the trade and of requests on their return" {
  with_server(() => {
    reach_last_acceptance()
    close("ann")
    expect send("bo", "ACCEPT 1\nTRADE ann").ends_with("OK\n* ASKING ann")
    expect send("ann", "LOGIN {token("ann")}") == "OK ann\n* TRADED 1 WITH bo\n* ASKED bo"
    expect is_released_to_both()
  })
}

test "each request is announced, and so is each failure to find a trade" {
  with_server(() => {
    lodge_logbooks(["ann", "bo"])
    expect send("ann", "PRIVATE 1") == "OK"
    for _ in 0..2 {
      expect send("ann", "TRADE bo\nTRADE bo") == "OK\n* ASKING bo\nOK"
      expect send("bo", "TRADE ann") == "* ASKED ann\nOK\n* ENDED ann uneven"
      expect receive("ann") == "* ENDED bo uneven"
    }
  })
}

test "skippers who ask and accept at once make one trade" {
  with_server(() => {
    lodge_logbooks(["ann", "bo"])
    simulate(only: [], () => {
      _ = tasks.all(() => send("ann", "TRADE bo"), () => send("bo", "TRADE ann"))
      _ = tasks.map(["ann", "bo"], name => send(name, "ACCEPT 1"))
    })

    expect is_released_to_both()
  })
}

test "when a change of mind races the last acceptance, exactly one of them wins" {
  with_server(() => {
    reach_last_acceptance()
    second_thought = each("CANCEL", "CANCEL too small", "CANCEL a\tb", "PRIVATE 1")
    (anns, bos) = simulate(
      only: [],
      () => tasks.all(() => send("ann", second_thought), () => send("bo", "ACCEPT 1")),
    )
    is_released = is_released_to_both()
    expect anns.contains("* ENDED") == not is_released
    expect bos.contains("ERR no_offer") == not is_released
    expect bos.contains("ann {anns_note}") == is_released
  })
}

// This runs many times, with a crash, a power loss, a full disk or a failed sync at each step.
test "whatever fails, both get their bundles or neither does" {
  with_server(() => {
    reach_last_acceptance()
    reply = simulate(() => send("bo", "ACCEPT 1"))

    // An ACCEPT with no answer may still be on its way to disk, and could land between the reads.
    if reply.is_empty() { wait(10s) }
    is_released = is_released_to_both()
    expect is_released or not (reply.starts_with("OK") or reply.contains("ann {anns_note}"))
  })
}

test "if a link drops while the release is being saved, neither reads early, and then both do" {
  with_server(() => {
    reach_last_acceptance()
    set_disk_fault(:slow(2s))
    expect write_bytes("bo", "ACCEPT 1\n", 100ms).bytes().is_empty()
    close("bo")
    expect not is_released_to_both()

    wait(10s)
    expect receive("ann") == "* NOTE 1 bo {bos_note}\n* TRADED 1 WITH bo"
    expect is_released_to_both()
  })
}

// How many more connections a skipper opens, and then how many of theirs end, and in what way.
type Few = Int where 0 <= it <= 20
type Parting = quit | drop | overlong
data Round { is_anns: Bool, opened: Few, ended: Few, parting: Parting }
type Rounds = List<Round> where it.size <= 5

test "each skipper has room for 16 connections, whatever others open and however theirs end" (
  rounds: Rounds,
) {
  with_server(() => {
    var open = Map<Text, List<Text>>()
    for at, round in rounds {
      name = if round.is_anns { "ann" } else { "bo" }
      edit held = open.get_or_insert(name, [])

      // They all arrive at once.
      fresh = List.filled_by(round.opened, n => "{name} {at} {n}")
      replies = tasks.map(fresh, link => write_bytes(link, "LOGIN {token(name)}\n", 5s))
      room = 16 - held.size
      for n, reply in replies {
        if reply.bytes() == "OK {name}\n" {
          held.push(fresh[n])
        } else {
          expect reply.bytes().starts_with("ERR connections ") and reply.is_closed()
        }
      }

      expect replies.count(reply => not reply.is_closed()) == min(round.opened, room)
      for link in held.split_off(max(held.size - round.ended, 0)) {
        match round.parting {
          :quit => expect send(link, "QUIT") == "OK"
          :drop => close(link)
          :overlong => expect send(link, "x".repeat(513)).starts_with("* BYE ")
        }
      }

      wait(1s)
    }

    for _, links in open {
      for link in links { expect send(link, "NOTES") == "OK 0" }
    }
  })
}
