// CANCEL, which withdraws a request or declines an offer, and may say why.
import ./chat
import ./notes { Name }
import ./promises
import ./protocol { Why }
import ./refusal { Refusal }
import ./state { Standing, State }
import ./trades { TradeId }

// Returns the reply.
pub fn cancel(edit state: State, name: Name, why: Why) -> Text {
  claim promises.only_removes_trades(old state, state)
    and promises.adds_no_request(old state, state)
  claim promises.has_same_plans(old state, state)
  claim if succeeds and (old state).standings_match_offers() {
    state.standings_match_offers() and promises.only_ends_offer(old state, state, name)
  }

  claim every id: TradeId {
    if (old state).standings_match_offers() and (old state).is_in_offer(name, id) {
      succeeds and promises.declines(old state, state, name, id, why)
    }
  }

  claim every other: Name {
    if (old state).standings_match_offers()
        and other != name
        and not (old state).share_an_offer(name, other) {
      state.row_of(other) == (old state).row_of(other)
    }
  }

  claim not promises.adds_reason(old state, state, name)

  match state.skipper(name).standing {
    :asking(_) | :seeking => {
      state.set_standing(name, :idle)  // Nobody is told why.
      "OK"
    }
    :offered(id) => decline(edit state, name, id, why)
    :idle | :traded(_, _) | :ended(_, _) | :turned_down(_, _) => fail Refusal.no_offer
  }
}

// The offer ends whatever its reason is. The partner is told a valid one if the two have an open
// chat, and any other is dropped. Returns the reply.
fn decline(edit state: State, name: Name, id: TradeId, why: Why) -> Text {
  partner = state.trade(id).terms_for(name).partner
  (partners_standing, reply): (Standing, Text) = match why {
    :unsaid => (:ended(name, :declined), "OK")
    :given(reason) if chat.has_open_chat(state, name, partner) => (:turned_down(name, reason), "OK")
    :given(_) | :unfit => (:ended(name, :declined), "OK untold")
  }

  state.trades.remove(id)
  state.set_standing(name, :ended(partner, :declined))
  state.set_standing(partner, partners_standing)
  reply
}
