import ./samples { note, today }

fn trade() -> Trade {
  from_ann = Bundle { notes: [note("ann", "50F0")], worth: 224, area_count: 1, drawn_from: [1] }
  from_bo = Bundle {
    notes: [note("bo", "41F2"), note("bo", "41F3")],
    worth: 208,
    area_count: 2,
    drawn_from: [1],
  }

  Trade(today, "ann", from_ann, "bo", from_bo)
}

test "the bundles stay sealed until both accept, and then each gets the other's" {
  var offer = trade()
  (eager, wary) = each(("ann", "bo"), ("bo", "ann"))
  for _ in 0..2 { offer.accept(eager) }
  for name in ["ann", "bo", "cy"] { expect offer.received_by(name).is_empty() }

  offer.accept(wary)
  expect offer.received_by("ann") == [note("bo", "41F2"), note("bo", "41F3")]
  expect offer.received_by("bo") == [note("ann", "50F0")]
  expect offer.received_by("cy").is_empty()
}

test "the terms are from the viewer's side" {
  var offer = trade()
  offer.accept("bo")
  expect offer.terms_for("ann") == Terms {
    partner: "bo",
    own_note_ids: [1],
    worth_given: 224,
    worth_received: 208,
    areas_received: 2,
    has_accepted: false,
    partner_has_accepted: true,
  }
}
