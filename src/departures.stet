// Ends the requests and offers of skippers who no longer have a token. Tokens only change with a
// restart, so this runs once, before the relay serves anyone.
import server/rules
import ./notes { Name }
import ./promises
import ./state { database, State }

// If this fails, the relay mustn't serve, since an offer with such a skipper could be released.
pub fn run(fleet: [Name]) {
  database.change(rules.no_caller(), (state, tx) => {
    tx.allow_when_full()
    settle(edit state, fleet)
  })
}

fn settle(edit state: State, fleet: [Name]) {
  // Nobody is left waiting for a skipper who has no token, and nothing else is lost.
  claim if (old state).standings_match_offers() {
    state.waits_only_within(fleet) and promises.only_ends_waits(old state, state, fleet)
  }

  claim if (old state).standings_match_offers() { state.standings_match_offers() }
  claim promises.only_removes_trades(old state, state)
    and identical(state.messages, old state.messages)

  names = state.skippers.all().keys()
  for at, name in names {
    invariant if (old state).standings_match_offers() {
      state.standings_match_offers() and promises.only_ends_waits(old state, state, fleet)
    }

    invariant if (old state).standings_match_offers() {
      every done in names[..at] { state.is_settled(done, fleet) }
    }

    settle_skipper(edit state, fleet, name)
  }
}

// Ends the skipper's request or offer, unless both they and their partner are in the fleet.
fn settle_skipper(edit state: State, fleet: [Name], name: Name) {
  claim promises.only_removes_trades(old state, state)
  claim if (old state).standings_match_offers() {
    state.standings_match_offers()
      and promises.only_ends_waits(old state, state, fleet)
      and state.is_settled(name, fleet)
  }

  match state.skipper(name).standing {
    :asking(partner) => {
      if fleet.has(name) and fleet.has(partner) { return }
      stop_waiting(edit state, fleet, name, partner)
    }
    :seeking => if not fleet.has(name) { state.set_standing(name, :idle) }
    :offered(id) => {
      [first, second] = state.trade(id).skippers()
      if fleet.has(first) and fleet.has(second) { return }
      state.trades.remove(id)
      stop_waiting(edit state, fleet, first, second)
      stop_waiting(edit state, fleet, second, first)
    }
    :idle | :traded(_, _) | :ended(_, _) | :turned_down(_, _) => {}
  }
}

fn stop_waiting(edit state: State, fleet: [Name], name: Name, partner: Name) {
  state.set_standing(name, if fleet.has(name) { :ended(partner, :left) } else { :idle })
}
