// Proves what a skipper can't learn from the replies and the news. Nothing calls this code.
import ./commands
import ./news { Bookmark }
import ./notes { Name, NoteId }
import ./protocol { Query, Why }
import ./queries
import ./refusal { Refusal }
import ./state { State }
import ./trades { TradeId }

// The two States may differ in any way in everyone else's notes and reasons, in the trades that the
// viewer isn't in, in the notes of every bundle that hasn't been released to the viewer, and in
// whom any SEEK has excepted or missed.
pub spec fn differ_only_in_secrets(a: State, b: State, viewer: Name) -> Bool {
  (every name: Name {
    a.row_of(name) == b.row_of(name)
      or (name != viewer and is_declined(a, name) and is_declined(b, name))
  })
    and identical(a.messages, b.messages)
    and (every key: (Name, NoteId) { key.0 != viewer or a.notes.row(key) == b.notes.row(key) })
    and every id: TradeId {
      match (a.trades.row(id), b.trades.row(id)) {
        (some(one), some(other)) => one.looks_like(other, viewer)
        (one, other) => one is none and other is none
      }
    }
}

spec fn is_declined(state: State, name: Name) -> Bool {
  state.row_of(name)?.standing is some(:ended(_, :declined) | :turned_down(_, _))
}

type Outcome = replied(Text) | refused(Refusal)

fn outcome(respond: fn() -> Text fails Refusal) -> Outcome {
  :replied(respond() catch refusal { return :refused(refusal) })
}

// **Sealed notes.** No query's reply or refusal depends on a secret.
pub fn queries_keep_secrets(a: State, b: State, viewer: Name, query: Query) -> Bool fails nothing {
  proved require differ_only_in_secrets(a, b, viewer)
  claim result

  in_a = outcome(() => queries.run(a, viewer, query))
  in_b = outcome(() => queries.run(b, viewer, query))
  proof same_notes(a, b, viewer)
  proof same_trades(a, b, viewer)
  proof same_standing(a, b, viewer)
  proof same_askers(a, b, viewer)
  proof same_releases(a, b, viewer)

  prove if query is :help or query is :plan or query is :notes { in_a == in_b }
  prove if query is :status { in_a == in_b }
  prove if query is :read(_) { in_a == in_b }

  // TRADES shows only the terms.
  prove if query is :trades { in_a == in_b }
  prove if query is :chat(_) { in_a == in_b }
  in_a == in_b
}

// Nor does the news, or whether there is any.
pub fn news_keeps_secrets(a: State, b: State, viewer: Name, told: Bookmark) -> Bool fails nothing {
  proved require differ_only_in_secrets(a, b, viewer)
  claim result

  var told_in_a = copy told, told_in_b = copy told
  in_a = news.catch_up(a, viewer, edit told_in_a)
  in_b = news.catch_up(b, viewer, edit told_in_b)
  proof same_trades(a, b, viewer)
  proof same_standing(a, b, viewer)
  proof same_askers(a, b, viewer)
  proof same_releases(a, b, viewer)
  prove told_in_a == told_in_b
  in_a == in_b and told_in_a == told_in_b
}

// **Reasons.** Whatever reason a CANCEL has, or if it has none, all that it saves is the same,
// apart from a secret, for everyone but the other skipper in the offer that it declines. Its reply
// doesn't depend on what a valid reason says.
pub fn reasons_are_secrets(
  state: State,
  fleet: [Name],
  name: Name,
  reasons: (Why, Why),
  viewer: Name,
  now: Moment,
) -> ProofOnly<Bool> fails nothing {
  proved require state.standings_match_offers() and not state.share_an_offer(name, viewer)
  claim result

  var a = copy state, b = copy state

  // allow(lost-edit): the two copies are only compared
  in_a = outcome(() => commands.run(edit a, fleet, name, :cancel(reasons.0), now))

  // allow(lost-edit): the same
  in_b = outcome(() => commands.run(edit b, fleet, name, :cancel(reasons.1), now))
  are_valid = reasons is (:given(_), :given(_))
  proof_only((in_a == in_b or not are_valid) and differ_only_in_secrets(a, b, viewer))
}

proof fn same_askers(a: State, b: State, viewer: Name) {
  require differ_only_in_secrets(a, b, viewer)
  claim a.askers_of(viewer) == b.askers_of(viewer)
  claim every asker in a.askers_of(viewer) { a.skipper(asker) == b.skipper(asker) }

  same_members_sorted(a.askers_of(viewer), b.askers_of(viewer), (x, y) => x < y)
}

proof fn same_releases(a: State, b: State, viewer: Name) {
  require differ_only_in_secrets(a, b, viewer)
  claim every id in a.trades_released_to(viewer) {
    a.trade(id).received_by(viewer) == b.trade(id).received_by(viewer)
      and queries.trade_line(a, viewer, id) == queries.trade_line(b, viewer, id)
      and news.note_lines(a, viewer, id) == news.note_lines(b, viewer, id)
  }
}

proof fn same_notes(a: State, b: State, viewer: Name) {
  require differ_only_in_secrets(a, b, viewer)
  claim a.notes_by(viewer) == b.notes_by(viewer)

  same_members_sorted(a.note_rows(viewer), b.note_rows(viewer), (x, y) => x.0.1 < y.0.1)
}

proof fn same_trades(a: State, b: State, viewer: Name) {
  require differ_only_in_secrets(a, b, viewer)
  claim a.trades_released_to(viewer) == b.trades_released_to(viewer)

  same_members_sorted(a.trades_released_to(viewer), b.trades_released_to(viewer), (x, y) => x < y)
}

proof fn same_standing(a: State, b: State, viewer: Name) {
  require differ_only_in_secrets(a, b, viewer)
  claim queries.standing_line(a, viewer) == queries.standing_line(b, viewer)

  if a.skipper(viewer).standing is :offered(id)
      and a.trades.row(id) is some(one)
      and b.trades.row(id) is some(other)
      and one.involves(viewer) {
    trades.terms_hide_the_notes(one, other, viewer)
  }
}
