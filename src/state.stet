// The stored data, and the rules that every change to it has to follow.
part facts

import time
import server/saved_state
import server/store
import ./bundles { Trader }
import ./messages { Message, MessageId, Reason }
import ./notes { Haul, Name, Note, NoteId }
import ./plans { Plan }
import ./promises
import ./trades { Trade, TradeId }

// This is longer than a note keeps any worth, so a forgotten note can't be sold again.
const days_kept = 30

pub fn is_forgotten(date: time.Date, today: time.Date) -> Bool {
  time.days_between(date, today) > days_kept
}

// Why a request or an offer came to nothing.
pub type Ending = uneven | declined | changed | lapsed | left

pub type Standing =
  | idle
  | asking(Name)
  | offered(TradeId)
  | traded(TradeId, Name)
  | ended(Name, Ending)
  | seeking
  | turned_down(Name, Reason)  // That skipper declined the offer, and said why.

pub data Skipper {
  last_note_id: NoteId = 0,
  last_message_id: MessageId = 0,
  plan: Plan? = none,
  standing: Standing = :idle,
  turn: Int = 0,  // This goes up whenever there is news of the standing.
}

pub data SkipperIndexes { asking: store.Index<Name> }

pub SkipperIndexes is store.Indexes<Name, Skipper> {
  fn add_keys(edit self, _name: Name, skipper: Skipper) {
    if skipper.standing is :asking(partner) { @asking.add(partner) }
  }
}

// Why a SEEK passes over another skipper. Nothing ever tells the two apart, since all that counts
// is whether there is a bar. Both stay because saved data has them.
pub type Bar = excepted | missed

pub data TradeIndexes { released_to: store.Index<Name> }

pub TradeIndexes is store.Indexes<TradeId, Trade> {
  fn add_keys(edit self, _id: TradeId, trade: Trade) {
    if not trade.is_released() { return }
    [first, second] = trade.skippers()
    @released_to.add(first)
    @released_to.add(second)
  }
}

// A chat's key is the name of the skipper whose copy it is, and then their partner's.
pub data MessageIndexes { chat: store.Index<(Name, Name)> }

pub MessageIndexes is store.Indexes<(Name, MessageId), Message> {
  fn add_keys(edit self, key: (Name, MessageId), message: Message) {
    owner = key.0
    @chat.add((owner, if message.sender == owner { message.receiver } else { message.sender }))
  }
}

pub type State {
  pub skippers: store.Table<Name, Skipper, store.InMemory, SkipperIndexes> = store.Table(),
  pub notes: store.Table<(Name, NoteId), Note> = store.Table(),
  // Open offers and released trades. One row holds both bundles, so they're released in one write.
  pub trades: store.Table<TradeId, Trade, store.InMemory, TradeIndexes> = store.Table(),
  last_trade_id: TradeId = 0,
  // The sender and the receiver each have a copy, so that all of a skipper's are in one order.
  pub messages: store.Table<(Name, MessageId), Message, store.InMemory, MessageIndexes> =
    store.Table(),
  // Whom each skipper's latest SEEK passes over, by the seeker's name and then the other's. These
  // count only while that SEEK stands. One SEEK can miss the whole fleet, so each is a small row.
  pub bars: store.Table<(Name, Name), Bar> = store.Table(),
}

pub State is store.Tables

pub fn State.new() -> State { State {} }

pub const database = saved_state.Database<State>.new()

pub State is saved_state.Stored {
  // This runs after every change, and nothing is saved if a rule is broken.
  fn rules(before: State, after: State, edit tx: saved_state.Tx) {
    is_final = after.trades.all_old_rows(
      before.trades,
      trade => not trade.is_released() or is_forgotten(trade.date, time.date(tx.now)),
    )
    tx.guard_rule("a released trade stays as it is until it expires", is_final)

    is_shared = after.trades.all_changes(before.trades, (_, _, saved) => if saved is some(trade) {
      after.shares_every_note_in(trade)
    } else {
      true
    })

    tx.guard_rule("a note is offered or released only while its author shares it", is_shared)

    // These are proved for every change, and never run. promises.stet says what they mean, and
    // what follows from them.
    if not tx.skips_proof {
      today = time.date(tx.now)
      proved require promises.trades_follow_the_steps(before, after, today)
      proved require promises.messages_follow_trades(before, after)
      proved require promises.messages_are_kept(before, after, today)
      proved require if before.is_valid() { promises.reasons_follow_trades(before, after) }
      proved require if before.is_valid() { promises.is_orderly(before, after, today) }
    }
  }
}

fn State.shares_every_note_in(self, trade: Trade) -> Bool {
  trade.skippers().all(name => {
    trade.terms_for(name).own_note_ids.all(id => @notes.get((name, id))?.is_private == false)
  })
}

// ## Skippers

// A skipper has no row until their first change.
pub fn State.skipper(self, name: Name) -> Skipper { @skippers.get(name) else Skipper {} }

pub fn State.edit_skipper(edit self, name: Name, make_edit: fn(edit Skipper)) {
  var skipper = @skipper(name)
  make_edit(edit skipper)
  @skippers.put(name, skipper)
}

pub fn State.set_standing(edit self, name: Name, standing: Standing) {
  claim @row_of(name)?.standing == standing and promises.has_same_plans(old self, self)
  claim every other: Name { other == name or @row_of(other) == (old self).row_of(other) }

  @edit_skipper(name, skipper => {
    skipper.standing = standing
    skipper.turn += 1
  })
}

pub fn State.askers_of(self, name: Name) -> List<Name> {
  claim result.strictly_sorted((a, b) => a < b)
  claim every asker: Name { result.has(asker) == @is_asking(asker, name) }

  @skippers.all_with_key(it => it.asking, name).keys()
}

pub fn State.clear_bars(edit self, name: Name) {
  claim every key: (Name, Name) {
    @bars.row(key) == if key.0 == name { none } else { (old self).bars.row(key) }
  }

  keys = @bars.all().under(name).keys()
  for at, removed in keys {
    invariant every key: (Name, Name) {
      @bars.row(key) == if keys[..at].has(key) { none } else { (old self).bars.row(key) }
    }

    @bars.remove(removed)
  }
}

// ## Notes and trades

pub fn State.notes_by(self, name: Name) -> List<Note> {
  claim every note in result { @has_lodged(name, note) }
  claim every id: NoteId {
    if @notes.row((name, id)) is some(note) { result.has(note) }
  }

  @note_rows(name).map(((_, note)) => note)
}

pub fn State.note_rows(self, name: Name) -> List<((Name, NoteId), Note)> {
  claim result.strictly_sorted((a, b) => a.0.1 < b.0.1)
  claim every (key, note) in result { key.0 == name and @notes.row(key) == some(note) }
  claim every key: (Name, NoteId) {
    if key.0 == name and @notes.row(key) is some(note) { result.has((key, note)) }
  }

  @notes.all().under(name).to_list()
}

// One for each of the skipper's own notes. This is quicker than copying the notes.
pub fn State.hauls_by(self, name: Name) -> List<Haul> {
  @notes.all().under(name).map(row => row.read(note => note.haul))
}

pub fn State.notes_received_by(self, name: Name) -> List<Note> {
  claim every note: Note { result.has(note) == @has_received(name, note) }

  ids = @trades_released_to(name)
  received = ids.flat_map(id => @trade(id).received_by(name))
  prove every id in ids {
    @trades.row(id) is some(trade)
      and every note in trade.bundle_from(trade.partner_of(name)).notes { received.has(note) }
  } by {
    prove @trades.row(id) is some(trade)
      and @trade(id).received_by(name) == trade.bundle_from(trade.partner_of(name)).notes
  }

  received
}

pub fn State.trades_released_to(self, name: Name) -> List<TradeId> {
  claim result.strictly_sorted((a, b) => a < b)
  claim every id: TradeId {
    result.has(id) == (@trades.row(id) is some(trade) and trade.is_released_to(name))
  }

  @trades.all_with_key(it => it.released_to, name).keys()
}

// This is for an id that came from the State, and not from a client.
pub fn State.trade(self, id: TradeId) -> Trade {
  @trades.get(id) else panic("trade {id} is missing")
}

pub fn State.add_trade(edit self, take trade: Trade) -> TradeId {
  @last_trade_id += 1
  @trades.insert(@last_trade_id, trade)
  @last_trade_id
}

// ## Messages

pub fn State.add_message(edit self, owner: Name, message: Message) {
  claim any key: (Name, MessageId) {
    key.0 == owner
      and (old self).messages.row(key) is none
      and @messages.row(key) == some(message)
      and @messages.differs_only_at(old @messages, key)
  }

  claim promises.adds_no_request(old self, self)
  claim promises.has_same_offers(old self, self) and promises.has_same_plans(old self, self)

  id = @skipper(owner).last_message_id + 1
  @edit_skipper(owner, skipper => { skipper.last_message_id = id })
  @messages.insert((owner, id), message)
}
