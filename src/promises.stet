// The words in which the claims about the stored data are made. They read the tables' rows
// directly, and not by the indexes and helpers that the commands use.
part of state

// ## What a skipper holds

// A proof's text may be too long to be a key.
pub spec fn State.row_of(self, name: Name) -> Skipper? {
  if name.size <= Size.max_items() { @skippers.row(name) } else { none }
}

pub spec fn State.has_lodged(self, name: Name, note: Note) -> Bool {
  any key: (Name, NoteId) { key.0 == name and @notes.row(key) == some(note) }
}

pub spec fn State.has_received(self, name: Name, note: Note) -> Bool {
  any id: TradeId {
    @trades.row(id) is some(trade)
      and trade.is_released_to(name)
      and trade.bundle_from(trade.partner_of(name)).notes.has(note)
  }
}

// The trader has the skipper's plan and just their own notes, and holds those and just the ones
// that released trades have brought them.
pub spec fn State.describes(self, trader: Trader, name: Name, today: time.Date) -> Bool {
  @row_of(name)?.plan == some(trader.outlook.plan)
    and trader.outlook.today == today
    and (every note: Note { trader.own_notes.has(note) == @has_lodged(name, note) })
    and every note: Note {
      trader.outlook.held.has(note) == (@has_lodged(name, note) or @has_received(name, note))
    }
}

// ## How a trade may change

// A trade begins as a proposal that nobody has accepted. From then on it only gains acceptances,
// and only on the day that it was made.
pub spec fn trades_follow_the_steps(before: State, after: State, today: time.Date) -> Bool {
  every id: TradeId {
    match (before.trades.row(id), after.trades.row(id)) {
      (_, none) => true
      (none, some(trade)) => trade.date == today and before.could_offer(trade)
      (some(was), some(trade)) =>
        trade == was or (trade.date == today and trade.only_adds_acceptances_to(was))
    }
  }
}

// Nobody has accepted the trade, and its bundles are fair by all that its skippers hold.
pub spec fn State.could_offer(self, trade: Trade) -> Bool {
  (first, second) = trade.pair()
  not trade.is_accepted_by(first) and not trade.is_accepted_by(second) and any one: Trader {
    any other: Trader {
      @describes(one, first, trade.date)
        and @describes(other, second, trade.date)
        and bundles.is_fair(trade.bundle_from(first), one, trade.bundle_from(second), other)
    }
  }
}
