// The recorded walks, and the quickest way between any two places that they join.

pub type WalkDays = Int where 1 <= it <= 30, "Enter a number of days from 1 to 30."

// The ends are places' ids. A walk takes as long in either direction.
pub data Walk { from: Text, to: Text, days: WalkDays }

pub fn Walk.reversed(self) -> Walk {
  claim result.from == @to and result.to == @from and result.days == @days

  Walk { from: @to, to: @from, days: @days }
}

// Walks that follow on from one another. The way from a place to itself has none.
pub data Way { steps: List<Walk> = [] }

pub fn Way.days(self) -> Int { @steps.sum(step => Int(step.days)) }

// Whether this way gets from one place to the other, by nothing but recorded walks.
pub spec fn Way.leads(self, walks: [Walk], from: Text, to: Text) -> Bool {
  has_ends = if @steps.is_empty() {
    from == to
  } else {
    @steps[0].from == from and @steps[@steps.size - 1].to == to
  }

  has_ends
    and (every i in 1..@steps.size { @steps[i - 1].to == @steps[i].from })
    and (every step in @steps { walks.has(step) or walks.has(step.reversed()) })
}

pub type Atlas { pub readonly walks: List<Walk>, ways: Map<Text, Map<Text, Way>> }
  claim every from, ways in @ways {
    every to, way in ways { way.leads(@walks, from, to) }
  }

pub fn Atlas.new(walks: List<Walk>) -> Atlas {
  claim result.walks == walks

  var ways = Map<Text, Map<Text, Way>>()
  for walk in walks {
    if not ways.has(walk.from) { ways[walk.from] = ways_from(walks, walk.from) }
    if not ways.has(walk.to) { ways[walk.to] = ways_from(walks, walk.to) }
  }

  Atlas { walks, ways }
}

// Returns none if no chain of recorded walks joins the two places.
pub fn Atlas.way(self, from: Text, to: Text) -> Way? {
  claim if result is some(way) { way.leads(@walks, from, to) }

  if from == to { return Way {} }
  ways = try @ways.get(from)
  ways.get(to)
}

// Tries every walk as the last step of a way, until that finds nothing quicker (Bellman and Ford).
fn ways_from(walks: [Walk], start: Text) -> Map<Text, Way> {
  claim every to, way in result { way.leads(walks, start, to) }

  var ways = Map<Text, Way>(), is_improving = true
  ways[start] = Way {}
  while is_improving {
    is_improving = false
    for walk in walks {
      if extend(edit ways, walk) { is_improving = true }
      if extend(edit ways, walk.reversed()) { is_improving = true }
    }
  }

  ways
}

// Returns whether this step gives a quicker way to where it ends.
fn extend(edit ways: Map<Text, Way>, step: Walk) -> Bool {
  so_far = ways.get(step.from) else return false
  if ways.get(step.to) is some(known) and known.days() <= so_far.days() + step.days { return false }
  ways[step.to] = Way { steps: so_far.steps + [step] }
  true
}
