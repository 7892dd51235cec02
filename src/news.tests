import server/scenarios { close, wait }
import ./samples { anns_note, anns_offer, bos_note, bos_offer, level_note }
import ./scenes {
  is_released_to_both, lodge_logbooks, reach_last_acceptance, reach_offer, receive, send, send_all,
  sign_in, token, with_server,
}

with scenarios

test "each step is announced, both bundles arrive at the last, and a third skipper hears nothing" {
  with_server(() => {
    sign_in("cy")
    lodge_logbooks(["ann", "bo"])
    expect send("ann", "TRADE bo") == "OK\n* ASKING bo"
    expect receive("bo") == "* ASKED ann"
    expect send("bo", "TRADE ann") == "OK\n* {bos_offer} ACCEPTED nobody"
    expect receive("ann") == "* {anns_offer} ACCEPTED nobody"
    expect send("ann", "ACCEPT 1") == "OK\n* {anns_offer} ACCEPTED you"
    expect receive("bo") == "* {bos_offer} ACCEPTED them"

    wait(20m)
    expect send("bo", "ACCEPT 1") == "OK\n* NOTE 1 ann {anns_note}\n* TRADED 1 WITH ann"
    expect receive("ann") == "* NOTE 1 bo {bos_note}\n* TRADED 1 WITH bo"
    expect receive("cy") == ""
  })
}

test "a skipper whose link dropped hears of the trade and of requests on their return" {
  with_server(() => {
    reach_last_acceptance()
    close("ann")
    expect send("bo", "ACCEPT 1\nTRADE ann").ends_with("OK\n* ASKING ann")
    expect send("ann", "LOGIN {token("ann")}") == "OK ann\n* TRADED 1 WITH bo\n* ASKED bo"
    expect is_released_to_both()
  })
}

test "each request is announced, and so is each failure to find a trade" {
  with_server(() => {
    lodge_logbooks(["ann", "bo"])
    expect send("ann", "PRIVATE 1") == "OK"
    for _ in 0..2 {
      expect send("ann", "TRADE bo\nTRADE bo") == "OK\n* ASKING bo\nOK"
      expect send("bo", "TRADE ann") == "* ASKED ann\nOK\n* ENDED ann uneven"
      expect receive("ann") == "* ENDED bo uneven"
    }
  })
}

test "each of a skipper's connections is sent the news once, and in order" {
  with_server(() => {
    reach_offer(accepted_by: ["ann"], bo_has: level_note)
    for link in ["first", "second"] {
      expect send(link, "LOGIN {token("ann")}").ends_with(" ACCEPTED you")
    }

    send_all("bo", ["ACCEPT 1", "SAY ann hello"])
    for link in ["first", "second"] {
      expect receive(link) == "* NOTE 1 bo {level_note}\n* TRADED 1 WITH bo\n* SAID bo hello"
    }
  })
}
