// What notes are worth to the skipper who would receive them. A catch plays no part in that, so a
// price can't give one away, and nobody gains by inflating or dividing one.
import time
import ./areas
import ./notes { Haul, Note }
import ./plans { Plan }

const fresh_days = 14
const max_points = fresh_days * 4 * 4

pub type Points = Int where 0 <= it <= max_points

// What a skipper wants to know, and what they know already. `held` has their own notes, private or
// not, and those that they have received.
pub data Outlook { plan: Plan, held: List<Note>, today: time.Date }

// This loses a point a day.
fn freshness(date: time.Date, today: time.Date) -> Int {
  age = time.days_between(date, today)
  if 0 <= age < fresh_days { fresh_days - age } else { 0 }
}

// What news of a haul would be worth to a skipper who knew nothing of its area.
pub fn relevance(haul: Haul, plan: Plan, today: time.Date) -> Points {
  // Fresh news from just where they mean to fish always counts.
  spec age = time.days_between(haul.date, today)
  claim if 0 <= age < 14
      and plan.areas.has(haul.area)
      and plan.shallowest <= haul.depth <= plan.deepest {
    result == (14 - age) * 16
  }

  freshness(haul.date, today) * plan.area_nearness(haul.area) * plan.depth_nearness(haul.depth)
}

fn Outlook.relevance(self, haul: Haul) -> Points { relevance(haul, @plan, @today) }

// How much of a note's relevance the skipper already has from one that they hold. Another boat's
// word only counts for half, so a second opinion is still worth something.
fn Outlook.overlap(self, held: Note, note: Note) -> Points {
  if held.haul.area != note.haul.area { return 0 }
  is_same_source = held.author == note.author or held.haul == note.haul
  if is_same_source { @relevance(held.haul) } else { @relevance(held.haul) / 2 }
}

// What one note adds to the skipper's knowledge.
pub fn Outlook.worth(self, note: Note) -> Points {
  // **Held notes.** A note is worth nothing to a skipper who holds one of that haul, whoever wrote
  // it and whatever its catch.
  claim if @held.any(held => held.haul == note.haul) { result == 0 }

  // Nor can its author sell the same news twice, by holding back a piece for a later trade.
  claim every held in @held {
    if held.author == note.author and held.haul.area == note.haul.area {
      result <= max(@relevance(note.haul) - @relevance(held.haul), 0)
    }
  }

  // In all, it's what the note adds to the one that it overlaps most.
  claim result <= @relevance(note.haul)
  claim every held in @held {
    result <= max(@relevance(note.haul) - @overlap(held, note), 0)
  }

  claim result == @relevance(note.haul) or any held in @held {
    result == max(@relevance(note.haul) - @overlap(held, note), 0)
  }

  // News of an area that the skipper knows nothing of has its full worth.
  claim if @held.all(held => held.haul.area != note.haul.area) { result == @relevance(note.haul) }

  var known: Points = 0
  for held in @held { known = max(known, @overlap(held, note)) }
  max(@relevance(note.haul) - known, 0)
}

// What one skipper's notes add when they arrive together. Each area counts for its best note alone.
pub fn Outlook.bundle_worth(self, bundle: [Note]) -> Int {
  claim result == @worth_of_areas(bundle)

  var best = List.filled(areas.count, 0)
  for at, note in bundle {
    // Each area's slot has the worth of its best note so far.
    invariant best.size == areas.count
      and every index in 0..areas.count { best[index] == @best_in_area(bundle[..at], index) }

    index = note.haul.area.index()
    best[index] = max(best[index], @worth(note))
  }

  prove best == @worth_by_area(bundle)
  best.sum()
}

// The same, for claims about any number of notes.
pub spec fn Outlook.worth_of_areas(self, bundle: [Note]) -> Int {
  claim 0 <= result <= areas.count * max_points

  @worth_by_area(bundle).sum()
}

pub spec fn Outlook.worth_by_area(self, bundle: [Note]) -> [Int] {
  range_list(0, areas.count).map(index => @best_in_area(bundle, index))
}

pub spec fn Outlook.best_in_area(self, bundle: [Note], index: Int) -> Int {
  claim 0 <= result <= max_points
  claim every note in bundle {
    if note.haul.area.index() == index { @worth(note) <= result }
  }

  claim result == 0
    or any note in bundle { note.haul.area.index() == index and @worth(note) == result }

  last = bundle.last() else return 0
  earlier = @best_in_area(bundle[..bundle.size - 1], index)
  if last.haul.area.index() == index { max(earlier, @worth(last)) } else { earlier }
}

// **Splitting.** However notes are divided, and whatever catch each piece is given, the pieces are
// worth no more than the notes that they came from.
pub proof fn splitting_adds_nothing(outlook: Outlook, wholes: [Note], pieces: [Note]) {
  require every piece in pieces {
    any whole in wholes { piece.author == whole.author and piece.haul == whole.haul }
  }

  claim outlook.bundle_worth(pieces) <= outlook.bundle_worth(wholes)
}

// The two lists tell of the same hauls by the same authors, whatever their catches and however many
// notes each haul has.
pub spec fn have_same_hauls(some_notes: [Note], others: [Note]) -> Bool {
  (every a in some_notes {
    any b in others { a.author == b.author and a.haul == b.haul }
  })
    and every b in others {
      any a in some_notes { a.author == b.author and a.haul == b.haul }
    }
}

// Splitting the notes that a skipper holds makes nobody else's any cheaper or dearer.
pub proof fn splitting_keeps_the_outlook(whole: Outlook, split: Outlook, note: Note) {
  require whole.plan == split.plan,
    whole.today == split.today,
    have_same_hauls(whole.held, split.held)
  claim split.worth(note) == whole.worth(note)
}
