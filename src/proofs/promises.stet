// The lemmas behind `stays_valid`, which show why an offer stays fit to release.
part of promises

proof fn offers_stay_fit(before: State, after: State, today: time.Date) {
  require before.is_valid(), is_orderly(before, after, today)
  claim after.offers_are_fit()

  prove every id: TradeId {
    every giver: Name {
      if after.trades.row(id) is some(trade) and trade.is_open_to(giver) {
        after.is_fit_to_release(trade, giver)
      }
    }
  } by {
    if after.trades.row(id) is some(offer) {
      partner = offer.partner_of(giver)
      if before.trades.row(id) is none { new_offer_is_fit(before, offer, giver) }

      // It was fit before the change, and neither skipper has gained a note since.
      holds_no_more(before, after, giver, id)
      holds_no_more(before, after, partner, id)
    }
  }
}

proof fn new_offer_is_fit(state: State, trade: Trade, giver: Name) {
  require state.could_offer(trade), trade.is_open_to(giver)
  claim state.is_fit_to_release(trade, giver)
}

proof fn holds_no_more(before: State, after: State, name: Name, id: TradeId) {
  require learns_nothing_else(before, after, name, id), after.is_in_offer(name, id)
  claim every haul: Haul {
    if after.holds(name, haul) { before.holds(name, haul) }
  }

  claim every haul: Haul {
    if after.keeps_private(name, haul) { before.keeps_private(name, haul) }
  }
}
