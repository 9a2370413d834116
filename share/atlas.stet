// The recorded walks, and the quickest way between any two places that they join.

pub type WalkDays = Int where 1 <= it <= 30, "Enter a number of days from 1 to 30."

// The ends are places' ids. A walk takes as long in either direction.
pub data Walk { from: Text, to: Text, days: WalkDays }

pub fn Walk.reversed(self) -> Walk {
  claim result.from == @to and result.to == @from and result.days == @days

  Walk { from: @to, to: @from, days: @days }
}

// Walks that follow on from one another. The way from a place to itself has none.
pub data Way { steps: List<Walk> = [] }

pub fn Way.days(self) -> Int { @steps.sum(step => Int(step.days)) }

// Whether this way gets from one place to the other, by nothing but recorded walks.
pub spec fn Way.leads(self, walks: [Walk], from: Text, to: Text) -> Bool {
  has_ends = if @steps.is_empty() {
    from == to
  } else {
    @steps[0].from == from and @steps[@steps.size - 1].to == to
  }

  has_ends
    and (every i in 1..@steps.size { @steps[i - 1].to == @steps[i].from })
    and (every step in @steps { walks.has(step) or walks.has(step.reversed()) })
}

// The ways from each end of every walk are worked out in advance.
pub type Atlas { pub readonly walks: List<Walk>, ways: Map<Text, Map<Text, Way>> }
  claim every from, ways in @ways {
    every to, way in ways { way.leads(@walks, from, to) }
  }
  claim every from, ways in @ways { is_settled(ways, @walks, from) }
  claim every walk in @walks { @ways.has(walk.from) and @ways.has(walk.to) }

pub fn Atlas.new(walks: List<Walk>) -> Atlas {
  claim result.walks == walks
  claim terminates

  var ways = Map<Text, Map<Text, Way>>()
  for walk in walks {
    if not ways.has(walk.from) { ways[walk.from] = ways_from(walks, walk.from) }
    if not ways.has(walk.to) { ways[walk.to] = ways_from(walks, walk.to) }
  }

  Atlas { walks, ways }
}

// Returns none if no chain of recorded walks joins the two places.
pub fn Atlas.way(self, from: Text, to: Text) -> Way? {
  claim if result is some(way) { way.leads(@walks, from, to) }

  // If any chain of walks leads there, then a way is found, and it's at least as quick.
  claim every other: Way {
    if other.leads(@walks, from, to) { result is some(way) and way.days() <= other.days() }
  }

  if from == to { return Way {} }
  ways = try @ways.get(from)
  prove every other: Way {
    if other.leads(@walks, from, to) { ways.get(to) is some(way) and way.days() <= other.days() }
  } by {
    none_is_quicker(ways, @walks, from, to, other, other.steps.size)
  }

  ways.get(to)
}

// Tries every walk as the last step of a way, until that finds nothing quicker (Bellman and Ford).
fn ways_from(walks: [Walk], start: Text) -> Map<Text, Way> {
  claim every to, way in result { way.leads(walks, start, to) }
  claim is_settled(result, walks, start)
  claim terminates

  var ways = Map<Text, Way>(), is_improving = true
  ways[start] = Way {}
  while is_improving {
    invariant is_improving or is_settled(ways, walks, start)
    decreases (unreached_ends(ways, walks), total_days(ways), Int(is_improving))

    spec before = ways
    is_improving = false
    for at, walk in walks {
      invariant ways.get(start)?.days() == 0
      invariant is_improving or is_settled(ways, walks[..at], start)
      invariant if is_improving { is_better(ways, before, walks) } else { identical(ways, before) }

      if extend(edit ways, walk) { is_improving = true }
      if extend(edit ways, walk.reversed()) { is_improving = true }
    }
  }

  ways
}

// Returns whether this step gives a quicker way to where it ends.
fn extend(edit ways: Map<Text, Way>, step: Walk) -> Bool {
  claim every to, way in old ways { ways.get(to) is some(now) and 0 <= now.days() <= way.days() }
  claim every walks: List<Walk> {
    if result and (walks.has(step) or walks.has(step.reversed())) {
      is_better(ways, old ways, walks)
    }
  }

  so_far = ways.get(step.from) else return false
  if ways.get(step.to) is some(known) and known.days() <= so_far.days() + step.days { return false }
  ways[step.to] = Way { steps: so_far.steps + [step] }
  true
}

// ## Why no way is quicker

// No walk, taken in either direction, reaches a new place or is a short cut.
spec fn is_settled(ways: Map<Text, Way>, walks: [Walk], start: Text) -> Bool {
  ways.get(start)?.days() == 0 and every walk in walks {
    gains_nothing(ways, walk) and gains_nothing(ways, walk.reversed())
  }
}

spec fn gains_nothing(ways: Map<Text, Way>, step: Walk) -> Bool {
  so_far = ways.get(step.from) else return true
  ways.get(step.to) is some(known) and known.days() <= so_far.days() + step.days
}

// By induction on the first `count` steps of the other way.
proof fn none_is_quicker(
  ways: Map<Text, Way>,
  walks: [Walk],
  from: Text,
  to: Text,
  other: Way,
  count: Int,
) {
  require is_settled(ways, walks, from) and other.leads(walks, from, to)
  require 1 <= count <= other.steps.size
  claim ways.get(other.steps[count - 1].to) is some(way)
    and way.days() <= other.steps[..count].sum(step => Int(step.days))

  if count > 1 { none_is_quicker(ways, walks, from, to, other, count - 1) }
}

// ## Why the search ends

// Each round but the last reaches a new place, or else saves a day.
spec fn is_better(ways: Map<Text, Way>, before: Map<Text, Way>, walks: [Walk]) -> Bool {
  (left, was_left) = (unreached_ends(ways, walks), unreached_ends(before, walks))
  left < was_left or (left == was_left and total_days(ways) < total_days(before))
}

spec fn unreached_ends(ways: Map<Text, Way>, walks: [Walk]) -> Int {
  walks.count(walk => not ways.has(walk.from)) + walks.count(walk => not ways.has(walk.to))
}

spec fn total_days(ways: Map<Text, Way>) -> Int {
  claim result >= 0

  ways.values().sum(way => way.days())
}
