// A request is a TRADE or a SEEK that waits for an offer. This has TRADE, which asks for one
// skipper by name, and what it has in common with SEEK.
import time
import ./matching
import ./notes { Name, Note }
import ./promises
import ./refusal { Refusal }
import ./room
import ./state { State }

// Tries the two if the partner has asked too, or is seeking. That uses up both requests, or else
// counts against the SEEK, so that nobody can probe another's notes by trying one plan after
// another.
pub fn ask(edit state: State, name: Name, partner: Name, today: time.Date) {
  // A new TRADE that finds its partner waiting gets the offer that `propose` makes, so all of that
  // function's claims apply.
  claim if succeeds
      and not (old state).is_asking(name, partner)
      and ((old state).is_asking(partner, name)
        or ((old state).invites(partner, name) and (old state).has_room_for(partner, name))) {
    promises.saves_proposal(
      old state,
      state,
      partner,
      name,
      matching.proposal(old state, partner, name, today),
    )
  }

  // **No second try.** A TRADE either just waits, whatever anyone's notes are, or it leaves the
  // partner no longer inviting its sender.
  claim if succeeds and not (old state).invites(partner, name) { state.is_asking(name, partner) }
  claim if succeeds {
    state.is_asking(name, partner) or not state.invites(partner, name)
  }

  // A new one that isn't passed over never just waits, so a miss always counts.
  claim if succeeds
      and (old state).has_room_for(partner, name)
      and not (old state).is_asking(name, partner) {
    not state.invites(partner, name)
  }

  claim promises.only_asks_for(old state, state, name) and promises.has_same_plans(old state, state)
  claim every asked: Name {
    if succeeds
        and (state.invites(name, asked) or promises.adds_offer(old state, state, name, asked)) {
      asked == partner
    }
  }

  claim promises.adds_no_acceptance(old state, state) and promises.adds_no_reason(old state, state)
  claim promises.trades_follow_the_steps(old state, state, today)
  claim if succeeds and (old state).standings_match_offers() {
    promises.is_orderly(old state, state, today)
  }

  if partner == name { fail Refusal.yourself }
  received = check_may_ask(state, name)
  if not room.has_room_for(received, partner) { fail Refusal.partner_full }
  if state.skipper(name).standing == :asking(partner) { return }

  if is_waiting_for(state, partner, name) {
    matching.try_pair(edit state, partner, name, today)
  } else {
    state.set_standing(name, :asking(partner))
  }
}

// A TRADE from `asker` would be tried with the skipper at once.
fn is_waiting_for(state: State, name: Name, asker: Name) -> Bool {
  // A request by name was checked for room when it was made, and nobody receives a note while they
  // wait. Only one that was saved before there was a limit can be over it, and that one is honored.
  if state.skipper(name).standing == :asking(asker) { return true }

  // A SEEK named nobody, so its room for this partner hasn't been checked yet.
  can_be_tried(state, name, asker)
}

// Refuses a skipper who can't make a request of anyone. Returns the notes that they have received,
// so that the caller needn't gather those again to check each partner's share.
pub fn check_may_ask(state: State, name: Name) -> List<Note> {
  skipper = state.skipper(name)
  if skipper.plan is none { fail Refusal.no_plan }
  if skipper.standing is :offered(_) { fail Refusal.busy }
  received = state.notes_received_by(name)
  if room.is_full(received) { fail Refusal.trades_full }
  received
}

// The skipper's request is open to the partner, and they have room for more of the partner's notes.
pub fn can_be_tried(state: State, name: Name, partner: Name) -> Bool {
  claim result == (state.invites(name, partner) and state.has_room_for(name, partner))

  invites(state, name, partner) and room.has_room_for(state.notes_received_by(name), partner)
}

// The skipper has a request that the partner can take up. Claims say this with `State.invites`.
fn invites(state: State, name: Name, partner: Name) -> Bool {
  claim result == state.invites(name, partner)

  match state.skipper(name).standing {
    :asking(asked) => asked == partner
    :seeking => not state.bars.has((name, partner))
    :idle | :offered(_) | :traded(_, _) | :ended(_, _) | :turned_down(_, _) => false
  }
}
