// SEEK, which is a request to trade with anyone. It tries everyone who is waiting, and makes an
// offer with the best of them.
import time
import ./bundles
import ./notes { Name, Note }
import ./offers
import ./refusal { Refusal }
import ./state { State }

// `worth` is that of the smaller bundle, or none if the two have no even trade.
data Try { partner: Name, worth: Int? }

pub fn seek(edit state: State, name: Name, excepted: [Name], today: time.Date) {
  if excepted.has(name) { fail Refusal.yourself }
  offers.check_ready(state, name)
  received = state.notes_received_by(name)
  offers.check_room(received)

  tries = try_each(state, name, candidates(state, name, excepted, received), today)
  missed = tries.filter(tried => tried.worth is none).map(tried => tried.partner)
  if best_partner(tries) is some(partner) {
    offers.make_offer(edit state, partner, name, today)
  } else {
    start_seeking(edit state, name, excepted, missed)
  }

  for other in missed { offers.record_miss(edit state, other, name) }
}

fn start_seeking(edit state: State, name: Name, excepted: [Name], missed: [Name]) {
  state.set_standing(name, :seeking)
  state.clear_bars(name)
  for other in excepted { state.bars.put((name, other), :excepted) }
  for other in missed { state.bars.put((name, other), :missed) }
}

// Returns those who are waiting and aren't passed over. `received` is what the sender has received.
fn candidates(state: State, name: Name, excepted: [Name], received: [Note]) -> List<Name> {
  state.skippers.all().keys().filter(other => {
    other != name
      and not excepted.has(other)
      and offers.can_be_tried(state, other, name)
      and not offers.has_had_share(received, other)
  })
}

// This keeps only the worths, since each pair's bundles may hold two whole logbooks.
fn try_each(state: State, name: Name, partners: [Name], today: time.Date) -> List<Try> {
  sender = offers.trader(state, name, today)
  partners.map(partner => {
    proposal = bundles.propose(offers.trader(state, partner, today), sender)
    Try { partner, worth: proposal.map(((gets, gives)) => min(gets.worth, gives.worth)) }
  })
}

// A tie goes to the name that is first in ASCII order.
fn best_partner(tries: [Try]) -> Name? {
  ranks = tries.filter_map(tried => (-(try tried.worth), tried.partner))
  (try ranks.min()).1
}
