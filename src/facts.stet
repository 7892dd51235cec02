// What claims can say of one State. These read the tables' rows directly, and not by the indexes
// and helpers that the commands use. promises.stet has what they say of a change.
part of state

// The skipper's row, or none if they have none. For any real name that's just
// `@skippers.row(name)`. But a text in a proof can be of any length, while a running program's has
// at most `Size.max_items()` bytes. A longer one can't be a table's key, so this says outright that
// it has no row, and a claim about "every name" needs no exception for it.
pub spec fn State.row_of(self, name: Name) -> Skipper? {
  if name.size <= Size.max_items() { @skippers.row(name) } else { none }
}

pub spec fn State.has_lodged(self, name: Name, note: Note) -> Bool {
  any key: (Name, NoteId) { key.0 == name and @notes.row(key) == some(note) }
}

pub spec fn State.has_received(self, name: Name, note: Note) -> Bool {
  any id: TradeId {
    @trades.row(id) is some(trade)
      and trade.is_released_to(name)
      and trade.bundle_from(trade.partner_of(name)).notes.has(note)
  }
}

// The trader has the skipper's plan and just their own notes, and holds those and just the ones
// that released trades have brought them.
pub spec fn State.describes(self, trader: Trader, name: Name, today: time.Date) -> Bool {
  @row_of(name)?.plan == some(trader.outlook.plan)
    and trader.outlook.today == today
    and (every note: Note { trader.own_notes.has(note) == @has_lodged(name, note) })
    and every note: Note {
      trader.outlook.held.has(note) == (@has_lodged(name, note) or @has_received(name, note))
    }
}

// The skipper has lodged or received a note of the haul.
pub spec fn State.holds(self, name: Name, haul: Haul) -> Bool {
  any note: Note {
    note.haul == haul and (@has_lodged(name, note) or @has_received(name, note))
  }
}

pub spec fn State.keeps_private(self, name: Name, haul: Haul) -> Bool {
  any note: Note {
    note.haul == haul and note.is_private and @has_lodged(name, note)
  }
}

// Nobody has accepted the trade, and its bundles are fair by all that its skippers hold.
pub spec fn State.could_offer(self, trade: Trade) -> Bool {
  (first, second) = trade.pair()
  not trade.is_accepted_by(first) and not trade.is_accepted_by(second) and any one: Trader {
    any other: Trader {
      @describes(one, first, trade.date)
        and @describes(other, second, trade.date)
        and bundles.is_fair(trade.bundle_from(first), one, trade.bundle_from(second), other)
    }
  }
}

// A new relay is valid, and every change keeps it so.
pub spec fn State.is_valid(self) -> Bool { @standings_match_offers() and @offers_are_fit() }

pub spec fn State.is_in_offer(self, name: Name, id: TradeId) -> Bool {
  @trades.row(id) is some(trade) and trade.is_open_to(name)
}

// It follows that a skipper is in one offer at a time.
pub spec fn State.standings_match_offers(self) -> Bool {
  every name: Name {
    every id: TradeId {
      @is_in_offer(name, id) == (@row_of(name)?.standing is some(:offered(offer)) and offer == id)
    }
  }
}

pub spec fn State.offers_are_fit(self) -> Bool {
  every id: TradeId {
    every giver: Name {
      if @trades.row(id) is some(trade) and trade.is_open_to(giver) {
        @is_fit_to_release(trade, giver)
      }
    }
  }
}

// Nothing that the giver would give is private, or held by their partner.
pub spec fn State.is_fit_to_release(self, trade: Trade, giver: Name) -> Bool {
  every note in trade.bundle_from(giver).notes {
    not @keeps_private(giver, note.haul) and not @holds(trade.partner_of(giver), note.haul)
  }
}

// The skipper's copy of their chat with the partner has the message.
pub spec fn State.chat_has(self, name: Name, partner: Name, message: Message) -> Bool {
  ((message.sender == name and message.receiver == partner)
      or (message.sender == partner and message.receiver == name))
    and any key: (Name, MessageId) { key.0 == name and @messages.row(key) == some(message) }
}

// The skipper's chats have at least that many messages from them to the partner.
pub spec fn State.has_said(self, name: Name, partner: Name, count: Int) -> Bool {
  any keys: List<(Name, MessageId)> {
    keys.size >= count and keys.all_distinct(key => key) and every key in keys {
      key.0 == name
        and @messages.row(key) is some(message)
        and message.sender == name
        and message.receiver == partner
    }
  }
}

pub spec fn State.is_asking(self, name: Name, partner: Name) -> Bool {
  @row_of(name)?.standing is some(:asking(asked)) and asked == partner
}

pub spec fn State.is_seeking(self, name: Name) -> Bool { @row_of(name)?.standing is some(:seeking) }

// The sizes are tested for the same reason as in `row_of`.
pub spec fn State.has_bar(self, name: Name, other: Name) -> Bool {
  name.size <= Size.max_items()
    and other.size <= Size.max_items()
    and @bars.row((name, other)) is not none
}

// The skipper stands at the reason that the decliner gave.
pub spec fn State.is_told(self, name: Name, decliner: Name, reason: Reason) -> Bool {
  @row_of(name)?.standing is some(:turned_down(who, given)) and who == decliner and given == reason
}

pub spec fn State.share_an_offer(self, name: Name, partner: Name) -> Bool {
  name != partner and any id: TradeId { @is_in_offer(name, id) and @is_in_offer(partner, id) }
}

pub spec fn State.is_free(self, name: Name) -> Bool {
  @row_of(name)?.standing is not some(:offered(_))
}

// Every request and every open offer is between two skippers of the fleet, and every seeker is in
// it.
pub spec fn State.waits_only_within(self, fleet: [Name]) -> Bool {
  every name: Name { @is_settled(name, fleet) }
}

pub spec fn State.is_settled(self, name: Name, fleet: [Name]) -> Bool {
  (every partner: Name {
    if @is_asking(name, partner) { fleet.has(name) and fleet.has(partner) }
  })
    and (fleet.has(name) or not @is_seeking(name))
    and every id: TradeId {
      if @is_in_offer(name, id) { fleet.has(name) }
    }
}

// ## Facts that the code works out too
// Each of these has a twin of the same name in the code, which claims to give the same answer. Keep
// them apart, so that one slip can't change both.

// The skipper is asking for the partner, or has a SEEK that hasn't excepted or missed them. Its
// twin is `requests.invites`.
pub spec fn State.invites(self, name: Name, partner: Name) -> Bool {
  @is_asking(name, partner) or (@is_seeking(name) and not @has_bar(name, partner))
}

// The two have a released trade that hasn't been deleted. Its twin is `chat.has_open_chat`.
pub spec fn State.has_open_chat(self, name: Name, partner: Name) -> Bool {
  any id: TradeId {
    @trades.row(id) is some(trade)
      and trade.is_released_to(name)
      and trade.partner_of(name) == partner
  }
}

// The skipper holds fewer than 1,000 notes that they received from the partner. Its twin is
// `room.has_room_for`. A count needs a list, so this one fact does share a helper with the code.
pub spec fn State.has_room_for(self, name: Name, partner: Name) -> Bool {
  @notes_received_by(name).count(note => note.author == partner) < 1_000
}
