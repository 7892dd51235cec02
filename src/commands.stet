// The commands, which write. Each edits a draft of the State, which is discarded if it's refused.
import time
import ./chat
import ./declining
import ./notes { Haul, Kilograms, Name, Note, NoteId }
import ./offers
import ./promises
import ./protocol { Command, LogbookEdit }
import ./refusal { Refusal }
import ./requests
import ./seeking
import ./state { is_forgotten, State }
import ./trades { TradeId }

const max_notes = 1_000

// A day's notes on an area are traded as one. Without this limit, a skipper could fill a partner's
// quota with the pieces of a single note.
const max_notes_per_area_and_day = 24

// Returns the reply.
pub fn run(edit state: State, fleet: [Name], name: Name, command: Command, now: Moment) -> Text {
  // A command acts for its skipper alone.
  claim promises.only_edits_logbook(old state, state, name)
  claim promises.only_asks_for(old state, state, name)
  claim promises.only_speaks_for(old state, state, name)

  // **Requests.** Its sender gets an offer, or waits for one, only with someone whom it asks for.
  // No other command makes a request, so one that has brought an offer can't bring another.
  claim every partner: Name {
    if succeeds and promises.adds_offer(old state, state, name, partner) {
      asks_for(command, partner)
    }
  }

  claim every partner: Name {
    if succeeds and command is :ask(_) | :seek(_) and state.invites(name, partner) {
      asks_for(command, partner)
    }
  }

  claim command is :ask(_) | :seek(_) or promises.adds_no_request(old state, state)

  // **Consent.** Only a skipper's own ACCEPT, with that offer's number, accepts it for them.
  claim every id: TradeId {
    every who: Name {
      if promises.adds_acceptance(old state, state, id, who) {
        who == name and command == :accept(id)
      }
    }
  }

  // And on the day of the offer it always does.
  claim if command is :accept(id)
      and (old state).trades.row(id) is some(offer)
      and offer.is_open_to(name)
      and offer.date == time.date(now) {
    succeeds and state.trades.row(id) is some(trade) and trade.is_accepted_by(name)
  }

  // **Declining.** With any reason or none, a CANCEL deletes the offer that its sender is in. It
  // adds and releases no trade, so it leaves them in no offer for an earlier ACCEPT to release.
  claim every id: TradeId {
    if command is :cancel(why)
        and (old state).standings_match_offers()
        and (old state).is_in_offer(name, id) {
      succeeds and promises.declines(old state, state, name, id, why)
    }
  }

  claim if command is :cancel(_) { promises.only_removes_trades(old state, state) }

  // Its reply says `untold` just when it declines an offer and drops the reason.
  claim if succeeds and command is :cancel(why) and (old state).standings_match_offers() {
    is_dropped = why is not :unsaid and promises.adds_no_reason(old state, state)
    result == if is_dropped and not (old state).is_free(name) { "OK untold" } else { "OK" }
  }

  // Nothing but their partner's CANCEL of their offer brings a skipper to stand at a reason.
  claim every other: Name {
    if (old state).standings_match_offers() and promises.adds_reason(old state, state, other) {
      command is :cancel(:given(reason))
        and state.is_told(other, name, reason)
        and (old state).share_an_offer(name, other)
    }
  }

  // **Private notes.** A note is saved as it was marked, and only its author's SHARE or DROP undoes
  // PRIVATE.
  claim if succeeds and command is :logbook(change) { is_marked_as_asked(state, name, change) }
  claim every key: (Name, NoteId) {
    if (old state).notes.row(key) is some(note)
        and note.is_private
        and state.notes.row(key) != some(note) {
      key.0 == name and command is :logbook(change) and gives_up_privacy(change, key.1)
    }
  }

  // **Skippers who have left.** Once startup has ended their requests and offers, no command makes
  // anyone wait for them, or releases a trade with them.
  claim if succeeds and fleet.has(name) and (old state).waits_only_within(fleet) {
    state.waits_only_within(fleet) and promises.releases_only_within(old state, state, fleet)
  }

  // `State.rules` asks these of every change that is saved.
  claim promises.messages_follow_trades(old state, state)
  claim if (old state).standings_match_offers() { promises.reasons_follow_trades(old state, state) }
  claim if succeeds and (old state).standings_match_offers() {
    promises.is_orderly(old state, state, time.date(now))
  }

  today = time.date(now)
  match command {
    :logbook(change) => {
      // The offer may hold a note that is now private, or be priced on what is no longer so.
      offers.call_off(edit state, name, :changed)
      return edit_logbook(edit state, name, change, today)
    }
    :ask(partner) => {
      if not fleet.has(partner) { fail Refusal.no_skipper }
      requests.ask(edit state, name, partner, today)
    }
    :seek(excepted) => {
      if not excepted.all(other => fleet.has(other)) { fail Refusal.no_skipper }
      seeking.seek(edit state, name, excepted, today)
    }
    :accept(id) => offers.accept(edit state, name, id, today)
    :cancel(why) => return declining.cancel(edit state, name, why)
    :say(partner, line) => chat.say(edit state, name, partner, line, now)
  }

  "OK"
}

pub spec fn asks_for(command: Command, partner: Name) -> Bool {
  (command is :ask(asked) and asked == partner)
    or (command is :seek(excepted) and not excepted.has(partner))
}

pub spec fn is_marked_as_asked(state: State, name: Name, change: LogbookEdit) -> Bool {
  change is :set_plan(_) or any key: (Name, NoteId) {
    key.0 == name and match change {
      :lodge(haul, _, is_private) =>
        state.notes.row(key) is some(note) and note.haul == haul and note.is_private == is_private
      :mark(id, is_private) =>
        key.1 == id and state.notes.row(key) is some(note) and note.is_private == is_private
      :drop(id) => key.1 == id and state.notes.row(key) is none
      :set_plan(_) => false
    }
  }
}

pub spec fn gives_up_privacy(change: LogbookEdit, id: NoteId) -> Bool {
  (change is :mark(marked, false) and marked == id) or (change is :drop(dropped) and dropped == id)
}

fn edit_logbook(edit state: State, name: Name, change: LogbookEdit, today: time.Date) -> Text {
  claim promises.has_same_offers(old state, state)
    and promises.only_edits_logbook(old state, state, name)
  claim promises.adds_no_request(old state, state) and promises.adds_no_reason(old state, state)
  claim if succeeds { is_marked_as_asked(state, name, change) }
  claim every key: (Name, NoteId) {
    if (old state).notes.row(key) is some(note)
        and note.is_private
        and state.notes.row(key) != some(note) {
      key.0 == name and gives_up_privacy(change, key.1)
    }
  }

  match change {
    :lodge(haul, cod, is_private) => "OK {lodge(edit state, name, haul, cod, is_private, today)}"
    :mark(id, is_private) => {
      is_found = state.notes.update((name, id), note => { note.is_private = is_private })
      if not is_found { fail Refusal.no_note }
      "OK"
    }
    :drop(id) => {
      if not state.notes.has((name, id)) { fail Refusal.no_note }
      state.notes.remove((name, id))
      "OK"
    }
    :set_plan(plan) => {
      state.edit_skipper(name, skipper => { skipper.plan = plan })
      "OK"
    }
  }
}

fn lodge(
  edit state: State,
  name: Name,
  haul: Haul,
  cod: Kilograms,
  is_private: Bool,
  today: time.Date,
) -> NoteId {
  if haul.date > today { fail Refusal.future }
  if is_forgotten(haul.date, today) { fail Refusal.too_old }

  lodged = state.hauls_by(name)
  if lodged.size >= max_notes { fail Refusal.notes_full }
  same_day = lodged.count(other => other.area == haul.area and other.date == haul.date)
  if same_day >= max_notes_per_area_and_day { fail Refusal.day_full }

  id = state.skipper(name).last_note_id + 1
  state.edit_skipper(name, skipper => { skipper.last_note_id = id })
  state.notes.insert((name, id), Note { author: name, id, haul, cod, is_private })
  id
}
