// Steps toward the promises: what each part of a change leaves alone, and why an offer stays fit.
part of promises

// The trades are the same, except that the skipper's offer, if they had one, is gone.
pub spec fn only_ends_offer(before: State, after: State, name: Name) -> Bool {
  every id: TradeId {
    after.trades.row(id) == if before.is_in_offer(name, id) { none } else { before.trades.row(id) }
  }
}

pub spec fn has_same_plans(before: State, after: State) -> Bool {
  every name: Name { after.row_of(name)?.plan == before.row_of(name)?.plan }
}

pub spec fn has_same_offers(before: State, after: State) -> Bool {
  identical(after.trades, before.trades)
    and (after.standings_match_offers() or not before.standings_match_offers())
}

proof fn offers_stay_fit(before: State, after: State, today: time.Date) {
  require before.is_valid(), is_orderly(before, after, today)
  claim after.offers_are_fit()

  prove every id: TradeId {
    every giver: Name {
      if after.trades.row(id) is some(trade) and trade.is_open_to(giver) {
        after.is_fit_to_release(trade, giver)
      }
    }
  } by {
    if after.trades.row(id) is some(offer) {
      partner = offer.partner_of(giver)
      if before.trades.row(id) is none { new_offer_is_fit(before, offer, giver) }

      // It was fit before the change, and neither skipper has gained a note since.
      holds_no_more(before, after, giver, id)
      holds_no_more(before, after, partner, id)
    }
  }
}

proof fn new_offer_is_fit(state: State, trade: Trade, giver: Name) {
  require state.could_offer(trade), trade.is_open_to(giver)
  claim state.is_fit_to_release(trade, giver)
}

proof fn holds_no_more(before: State, after: State, name: Name, id: TradeId) {
  require learns_nothing_else(before, after, name, id), after.is_in_offer(name, id)
  claim every haul: Haul {
    if after.holds(name, haul) { before.holds(name, haul) }
  }

  claim every haul: Haul {
    if after.keeps_private(name, haul) { before.keeps_private(name, haul) }
  }
}

pub spec fn adds_no_request(before: State, after: State) -> Bool {
  every name: Name { asks_no_more(before, after, name) }
}

pub spec fn adds_no_reason(before: State, after: State) -> Bool {
  every name: Name { not adds_reason(before, after, name) }
}

pub spec fn only_removes_trades(before: State, after: State) -> Bool {
  every id: TradeId {
    after.trades.row(id) is none or after.trades.row(id) == before.trades.row(id)
  }
}

pub spec fn adds_no_acceptance(before: State, after: State) -> Bool {
  every id: TradeId {
    every who: Name { not adds_acceptance(before, after, id, who) }
  }
}
