import ./samples { note, outlook }

// Ann means to fish 41F2, and Bo 50F0.
fn ann(own_notes: List<Note>) -> Trader {
  Trader { own_notes, outlook: outlook("41F2", own_notes) }
}

fn bo(own_notes: List<Note>) -> Trader { Trader { own_notes, outlook: outlook("50F0", own_notes) } }

fn private(shared: Note) -> Note { Note { ..shared, is_private: true } }

test "each bundle is valued by the other's plan, and useless notes stay behind" {
  wanted = note("ann", "50F0")
  (useless, spare) = (Note { ..note("ann", "20E0"), id: 2 }, Note { ..note("ann", "52F0"), id: 3 })
  payment = note("bo", "41F2", age: 1)
  expect propose(ann([useless, spare, wanted]), bo([payment]))
    == (
      Bundle { notes: [wanted], worth: 224, area_count: 1, drawn_from: [3, 1] },
      Bundle { notes: [payment], worth: 208, area_count: 1, drawn_from: [1] },
    )
}

test "a day's notes on an area go together, and older ones stay behind" {
  day = [note("ann", "50F0", cod: 10), note("ann", "50F0", depth: 130, cod: 900)]
  offer = propose(ann([note("ann", "50F0", age: 1), day[0], day[1]]), bo([note("bo", "41F2")]))
  expect offer?.0 == Bundle { notes: day, worth: 224, area_count: 1, drawn_from: [1, 1, 1] }
}

test "a private note isn't offered, and nor is a copy of it" {
  (secret, payment) = (note("ann", "50F0"), bo([note("bo", "41F2")]))
  expect propose(ann([private(secret)]), payment) is none
  expect propose(ann([secret, private(secret)]), payment) is none

  other = note("ann", "50F0", depth: 90)
  expect propose(ann([private(secret), other]), payment)?.0.notes == [other]
}

test "a note that the receiver holds isn't offered, even if their copy is private" {
  expect propose(ann([note("ann", "50F0")]), bo([note("bo", "41F2"), private(note("bo", "50F0"))]))
    is none
}

// A note in a small world, where hauls often coincide and are near both plans.
type Small = Int where 0 <= it <= 2
data Sketch { column: Small, age: Small, depth: Small, is_private: Bool, cod: u8 }
type Sketches = List<Sketch> where it.size <= 8

fn trader(name: Str, sketches: [Sketch]) -> Trader {
  own_notes = sketches.map(sketch => Note {
    ..note(name, "41F{sketch.column}", sketch.age * 2, 100 + sketch.depth * 15, Int(sketch.cod)),
    is_private: sketch.is_private,
  })

  Trader { own_notes, outlook: outlook("41F1", own_notes) }
}

fn worths(offer: (Bundle, Bundle)?) -> (Int, Int)? { offer.map(((a, b)) => (a.worth, b.worth)) }

test "a proposal is even, whoever is named first" (anns: Sketches, bos: Sketches) {
  offer = propose(trader("ann", anns), trader("bo", bos))
  expect offer == propose(trader("bo", bos), trader("ann", anns)).map(((a, b)) => (b, a))
  if worths(offer) is some((a, b)) { expect a > 0 and 9 * a <= 10 * b and 9 * b <= 10 * a }
}

test "splitting notes wins nothing, and withholds none of their catch" (
  anns: Sketches,
  bos: Sketches,
) {
  halves = anns.map(sketch => Sketch { ..sketch, cod: sketch.cod / 2 })
  rests = anns.map(sketch => Sketch { ..sketch, cod: sketch.cod - sketch.cod / 2 })
  whole = propose(trader("ann", anns), trader("bo", bos))
  split = propose(trader("ann", halves + rests), trader("bo", bos))

  expect worths(split) == worths(whole)
  expect split?.1 == whole?.1
  expect split.map(((given, _)) => given.notes.sum(note => Int(note.cod)))
    == whole.map(((given, _)) => given.notes.sum(note => Int(note.cod)))
}

test "catches make no difference to the worths" (anns: Sketches, bos: Sketches) {
  blank = anns.map(sketch => Sketch { ..sketch, cod: 0 })
  expect worths(propose(trader("ann", blank), trader("bo", bos)))
    == worths(propose(trader("ann", anns), trader("bo", bos)))
}

test "a bundle that was saved before there were shortlists is drawn from its own notes" {
  notes = [Note { ..note("ann", "50F0"), id: 7 }]
  expect Bundle.upgrade(BundleV1 { notes, worth: 224, area_count: 1 })
    == Bundle { notes, worth: 224, area_count: 1, drawn_from: [7] }
}
