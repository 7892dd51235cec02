// These tests break each rule in `State.rules` on purpose, which the commands never do.
import ./bundles { Bundle }
import ./samples { note, today }

fn state_with_offer() -> State {
  var state = State()
  (anns, bos) = (note("ann", "50F0"), note("bo", "41F2"))
  state.notes.insert(("ann", 1), anns)
  state.notes.insert(("bo", 1), bos)
  _ = state.add_trade(Trade(today, "ann", bundle_of(anns), "bo", bundle_of(bos)))
  state
}

fn bundle_of(only: Note) -> Bundle {
  Bundle { notes: [only], worth: 224, area_count: 1, drawn_from: [1] }
}

fn State.release(edit self) {
  expect @trades.update(1, trade => {
    for name in ["ann", "bo"] { trade.accept(name) }
  })
}

fn is_allowed(before: State, make_edit: fn(edit State)) -> Bool {
  var after = copy before, tx = saved_state.fake_tx("", today.start_of_day())
  make_edit(edit after)
  saved_state.run_rules(before, after, edit tx)
  tx.broken_rule is none
}

test "a note that has been dropped or made private can't be released" {
  var state = state_with_offer()
  expect is_allowed(state, after => after.release())

  author: Name = each("ann", "bo")
  expect state.notes.update((author, 1), lodged => { lodged.is_private = true })
  expect not is_allowed(state, after => after.release())

  state.notes.remove((author, 1))
  expect not is_allowed(state, after => after.release())
}

test "a released trade can't be removed" {
  var state = state_with_offer()
  expect is_allowed(state, after => after.trades.remove(1))

  state.release()
  expect not is_allowed(state, after => after.trades.remove(1))
}
