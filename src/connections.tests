// Signing in, hanging up, and how many connections a skipper may have.
import tasks
import server/scenarios { checkpoint, close, send_sigterm, wait, write_bytes }
import ./samples { level_note, new_offer }
import ./scenes { lodge_logbooks, reach_offer, send, sign_in, token, with_server }

with scenarios

test "a stranger is turned away, and their later lines aren't run" {
  with_server(() => {
    first = each("NOTES", "LOGIN ann", "LOGIN {token("dee")}", "")
    reply = write_bytes("stranger", "{first}\nLOGIN {token("ann")}\n", 1s)
    expect reply.bytes() == "ERR login begin with LOGIN and your token\n"
    expect reply.is_closed()
  })
}

test "a second LOGIN doesn't change whose connection it is" {
  with_server(() => {
    reach_offer()
    lodge_logbooks(["cy"])
    expect send("cy", "LOGIN {token("bo")}").starts_with("ERR unknown ")
    expect send("cy", "NOTE 01A0 1 2027-03-01 0\nNOTES")
      == "OK 2\nOK 2\n1 {level_note} shared\n2 01A0 1 2027-03-01 0 shared"
  })
}

test "a typo keeps the connection, and QUIT or an overlong line ends it" {
  with_server(() => {
    sign_in("ann")
    expect send("ann", "NOETS").starts_with("ERR unknown ")
    quit = write_bytes("ann", "quit\r\n", 1s)
    expect quit.bytes() == "OK\n" and quit.is_closed()

    sign_in("bo")
    overlong = write_bytes("bo", "{"x".repeat(513)}\n", 1s)
    expect overlong.bytes() == "* BYE that line is too long\n" and overlong.is_closed()
  })
}

test "a shutdown doesn't wait for an idle skipper" {
  with_server(() => {
    sign_in("ann")
    since = checkpoint()
    send_sigterm()
    expect since.exit_codes() == [0]
    expect checkpoint().at - since.at < 1000
  })
}

test "a shutdown says goodbye, and closes the connection" {
  with_server(() => {
    reach_offer(bo_has: level_note)
    sign_in("bo", told: new_offer(1, "ann"))
    since = checkpoint()
    send_sigterm()
    goodbye = write_bytes("bo", "", 1s)
    expect goodbye.bytes() == "* BYE the relay is shutting down\n" and goodbye.is_closed()
    expect since.exit_codes() == [0]
  })
}

// How many more connections a skipper opens, and then how many of theirs end, and in what way.
type Few = Int where 0 <= it <= 20
type Parting = quit | drop | overlong
data Round { is_anns: Bool, opened: Few, ended: Few, parting: Parting }
type Rounds = List<Round> where it.size <= 5

test "each skipper has room for 16 connections, whatever others open and however theirs end" (
  rounds: Rounds,
) {
  with_server(() => {
    var open = Map<Text, List<Text>>()
    for at, round in rounds {
      name = if round.is_anns { "ann" } else { "bo" }
      edit held = open.get_or_insert(name, [])

      // They all arrive at once.
      fresh = List.filled_by(round.opened, n => "{name} {at} {n}")
      replies = tasks.map(fresh, link => write_bytes(link, "LOGIN {token(name)}\n", 5s))
      room = 16 - held.size
      for n, reply in replies {
        if reply.bytes() == "OK {name}\n" {
          held.push(fresh[n])
        } else {
          expect reply.bytes().starts_with("ERR connections ") and reply.is_closed()
        }
      }

      expect replies.count(reply => not reply.is_closed()) == min(round.opened, room)
      for link in held.split_off(max(held.size - round.ended, 0)) {
        match round.parting {
          :quit => expect send(link, "QUIT") == "OK"
          :drop => close(link)
          :overlong => expect send(link, "x".repeat(513)).starts_with("* BYE ")
        }
      }

      wait(1s)
    }

    for _, links in open {
      for link in links { expect send(link, "NOTES") == "OK 0" }
    }
  })
}
