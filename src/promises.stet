// What is proved of each change to the stored data, in terms of the State before it and after it.
// `State.rules` and `commands.run` claim these, and none of them ever runs.
part proofs/promises

import time
import ./bundles { Bundle }
import ./messages { MessageId }
import ./notes { Haul, Name, NoteId }
import ./protocol { Why }
import ./state { is_forgotten, State }
import ./trades { Trade, TradeId }

// ## How a trade may change

// A trade begins as a proposal that nobody has accepted. From then on it only gains acceptances,
// and only on the day that it was made.
pub spec fn trades_follow_the_steps(before: State, after: State, today: time.Date) -> Bool {
  every id: TradeId {
    match (before.trades.row(id), after.trades.row(id)) {
      (_, none) => true
      (none, some(trade)) => trade.date == today and before.could_offer(trade)
      (some(was), some(trade)) =>
        trade == was or (trade.date == today and trade.only_adds_acceptances_to(was))
    }
  }
}

// The change adds a trade with just the proposed bundles, or none if there's no proposal.
pub spec fn saves_proposal(
  before: State,
  after: State,
  first: Name,
  second: Name,
  proposal: (Bundle, Bundle)?,
) -> Bool {
  (from_first, from_second) = proposal else return identical(after.trades, before.trades)
  any id: TradeId {
    before.trades.row(id) is none
      and after.trades.differs_only_at(before.trades, id)
      and after.trades.row(id) is some(trade)
      and trade.pair() == (first, second)
      and trade.bundle_from(first) == from_first
      and trade.bundle_from(second) == from_second
  }
}

// No trade is added, accepted or released.
pub spec fn only_removes_trades(before: State, after: State) -> Bool {
  every id: TradeId {
    after.trades.row(id) is none or after.trades.row(id) == before.trades.row(id)
  }
}

// The trades are the same, except that the skipper's offer, if they had one, is gone.
pub spec fn only_ends_offer(before: State, after: State, name: Name) -> Bool {
  every id: TradeId {
    after.trades.row(id) == if before.is_in_offer(name, id) { none } else { before.trades.row(id) }
  }
}

// The trades are the same, and standings that matched them still do.
pub spec fn has_same_offers(before: State, after: State) -> Bool {
  identical(after.trades, before.trades)
    and (after.standings_match_offers() or not before.standings_match_offers())
}

// ## Between an offer and its release

pub proof fn a_new_state_is_valid() { claim State().is_valid() }

// What an offer was priced on stays as it was for as long as the offer does, up to and including
// its release.
pub spec fn offers_keep_their_basis(before: State, after: State, today: time.Date) -> Bool {
  every id: TradeId {
    every name: Name {
      if before.is_in_offer(name, id) and after.trades.row(id) is not none {
        learns_nothing_else(before, after, name, id) and every key: (Name, NoteId) {
          if key.0 == name
              and before.notes.row(key) is some(note)
              and after.notes.row(key) is none {
            is_forgotten(note.haul.date, today)
          }
        }
      }
    }
  }
}

// The skipper's plan is the same, they have no new or edited note, and no trade but `id` has been
// released to them.
pub spec fn learns_nothing_else(before: State, after: State, name: Name, id: TradeId) -> Bool {
  after.row_of(name)?.plan == before.row_of(name)?.plan
    and (every key: (Name, NoteId) {
      if key.0 == name and after.notes.row(key) is some(note) {
        before.notes.row(key) == some(note)
      }
    })
    and every other: TradeId {
      if other != id and after.trades.row(other) is some(trade) and trade.is_released_to(name) {
        before.trades.row(other) == some(trade)
      }
    }
}

pub spec fn released_trades_are_final(before: State, after: State, today: time.Date) -> Bool {
  every id: TradeId {
    if before.trades.row(id) is some(trade) and trade.is_released() {
      after.trades.row(id) == some(trade)
        or (after.trades.row(id) is none and is_forgotten(trade.date, today))
    }
  }
}

// **Private and held notes.** That is so at the moment of release, and not just when the offer was
// made.
pub spec fn releases_are_fit(before: State, after: State) -> Bool {
  every id: TradeId {
    every giver: Name {
      if after.trades.row(id) is some(trade)
          and trade.is_released_to(giver)
          and before.trades.row(id) != some(trade) {
        before.is_fit_to_release(trade, giver)
      }
    }
  }
}

// `State.rules` has this proved of every change to a valid State. Its last part is that a change
// which makes an offer does nothing to put that offer out of date.
pub spec fn is_orderly(before: State, after: State, today: time.Date) -> Bool {
  trades_follow_the_steps(before, after, today)
    and released_trades_are_final(before, after, today)
    and after.standings_match_offers()
    and offers_keep_their_basis(before, after, today)
    and every id: TradeId {
      every name: Name {
        if before.trades.row(id) is none and after.is_in_offer(name, id) {
          learns_nothing_else(before, after, name, id)
        }
      }
    }
}

// So every State that the relay reaches is valid, and every release is fit.
pub proof fn stays_valid(before: State, after: State, today: time.Date) {
  require before.is_valid(), is_orderly(before, after, today)
  claim after.is_valid()
  claim releases_are_fit(before, after)

  offers_stay_fit(before, after, today)
}

// ## Chat

// A message is saved only between two skippers who have traded, and only for those two to read.
pub spec fn messages_follow_trades(before: State, after: State) -> Bool {
  every key: (Name, MessageId) {
    if after.messages.row(key) is some(message) and before.messages.row(key) != some(message) {
      before.has_open_chat(message.sender, message.receiver)
        and (key.0 == message.sender or key.0 == message.receiver)
    }
  }
}

// A message stays as it is until it's over 30 days old, whatever becomes of its chat.
pub spec fn messages_are_kept(before: State, after: State, today: time.Date) -> Bool {
  every key: (Name, MessageId) {
    if before.messages.row(key) is some(message) and after.messages.row(key) != some(message) {
      after.messages.row(key) is none and time.days_between(time.date(message.sent_at), today) > 30
    }
  }
}

// A reason is the only other way to write to someone, and it needs an open chat too.
pub spec fn reasons_follow_trades(before: State, after: State) -> Bool {
  every name: Name {
    if adds_reason(before, after, name)
        and after.row_of(name)?.standing is some(:turned_down(decliner, _)) {
      before.has_open_chat(decliner, name)
    }
  }
}

// ## Declining

// The offer is gone, and its other skipper stands at the reason, if a valid one was given and the
// two have an open chat.
pub spec fn declines(before: State, after: State, name: Name, id: TradeId, why: Why) -> Bool {
  offer = before.trades.row(id) else return false
  partner = offer.partner_of(name)
  after.trades.row(id) is none
    and is_plainly_declined(after, name, partner)
    and if why is :given(reason) and before.has_open_chat(name, partner) {
      after.is_told(partner, name, reason)
    } else {
      is_plainly_declined(after, partner, name)
    }
}

pub spec fn is_plainly_declined(state: State, name: Name, partner: Name) -> Bool {
  state.row_of(name)?.standing is some(:ended(other, :declined)) and other == partner
}

// The skipper stands at a reason that they didn't stand at before.
pub spec fn adds_reason(before: State, after: State, name: Name) -> Bool {
  after.row_of(name)?.standing is some(:turned_down(_, _))
    and after.row_of(name)?.standing != before.row_of(name)?.standing
}

pub spec fn adds_no_reason(before: State, after: State) -> Bool {
  every name: Name { not adds_reason(before, after, name) }
}

// ## Skippers who have left

pub spec fn releases_only_within(before: State, after: State, fleet: [Name]) -> Bool {
  every id: TradeId {
    every name: Name {
      if after.trades.row(id) is some(trade) and trade.is_released_to(name) {
        fleet.has(name) or before.trades.row(id) == some(trade)
      }
    }
  }
}

// Nothing changes but standings, and the trades that go are offers with someone outside the fleet.
pub spec fn only_ends_waits(before: State, after: State, fleet: [Name]) -> Bool {
  identical(after.notes, before.notes)
    and identical(after.messages, before.messages)
    and identical(after.bars, before.bars)
    and has_same_plans(before, after)
    and adds_no_request(before, after)
    and adds_no_reason(before, after)
    and (every name: Name {
      if before.is_seeking(name) and fleet.has(name) { after.is_seeking(name) }
    })
    and (every name: Name {
      every partner: Name {
        if before.is_asking(name, partner) and fleet.has(name) and fleet.has(partner) {
          after.is_asking(name, partner)
        }
      }
    })
    and every id: TradeId {
      after.trades.row(id) == before.trades.row(id)
        or (after.trades.row(id) is none
          and before.trades.row(id) is some(trade)
          and not trade.is_released()
          and not (fleet.has(trade.pair().0) and fleet.has(trade.pair().1)))
    }
}

// ## Who a change is made for

// Everyone else's notes and plan are as they were.
pub spec fn only_edits_logbook(before: State, after: State, name: Name) -> Bool {
  (every key: (Name, NoteId) {
    key.0 == name or after.notes.row(key) == before.notes.row(key)
  })
    and every other: Name {
      other == name or after.row_of(other)?.plan == before.row_of(other)?.plan
    }
}

pub spec fn has_same_plans(before: State, after: State) -> Bool {
  every name: Name { after.row_of(name)?.plan == before.row_of(name)?.plan }
}

// The change records that `who` accepts the trade.
pub spec fn adds_acceptance(before: State, after: State, id: TradeId, who: Name) -> Bool {
  after.trades.row(id) is some(trade)
    and trade.is_accepted_by(who)
    and not (before.trades.row(id) is some(was) and was.is_accepted_by(who))
}

pub spec fn adds_no_acceptance(before: State, after: State) -> Bool {
  every id: TradeId {
    every who: Name { not adds_acceptance(before, after, id, who) }
  }
}

// The skipper has no new request, and any SEEK of theirs has lost no exception or miss.
pub spec fn asks_no_more(before: State, after: State, name: Name) -> Bool {
  (before.is_seeking(name) or not after.is_seeking(name)) and every partner: Name {
    (before.is_asking(name, partner) or not after.is_asking(name, partner))
      and (before.invites(name, partner) or not after.invites(name, partner))
  }
}

pub spec fn adds_no_request(before: State, after: State) -> Bool {
  every name: Name { asks_no_more(before, after, name) }
}

// Nobody else is made to ask for a trade, and an offer is made only to someone who was inviting it.
pub spec fn only_asks_for(before: State, after: State, name: Name) -> Bool {
  (every other: Name { other == name or asks_no_more(before, after, other) })
    and every id: TradeId {
      if before.trades.row(id) is none and after.trades.row(id) is some(trade) {
        trade.is_open_to(name) and before.invites(trade.partner_of(name), name)
      }
    }
}

// The change adds a trade between the two.
pub spec fn adds_offer(before: State, after: State, name: Name, partner: Name) -> Bool {
  any id: TradeId {
    before.trades.row(id) is none
      and after.trades.row(id) is some(trade)
      and trade.is_open_to(name)
      and trade.partner_of(name) == partner
  }
}

pub spec fn only_speaks_for(before: State, after: State, name: Name) -> Bool {
  every key: (Name, MessageId) {
    after.messages.row(key) == before.messages.row(key)
      or (before.messages.row(key) is none
        and after.messages.row(key) is some(message)
        and message.sender == name)
  }
}
