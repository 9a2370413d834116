// Korr to Kargi is recorded as 5 days, but it's only 3 by way of Ngurunit.
fn sample_atlas() -> Atlas {
  Atlas([
    Walk { from: "korr", to: "kargi", days: 5 },
    Walk { from: "korr", to: "ngurunit", days: 1 },
    Walk { from: "kargi", to: "ngurunit", days: 2 },
    Walk { from: "dukana", to: "balesa", days: 2 },
  ])
}

test "the quickest way may pass through other places, and goes in either direction" {
  atlas = sample_atlas()
  expect atlas.way("korr", "kargi")?.steps.map(step => step.to) == ["ngurunit", "kargi"]
  expect atlas.way("kargi", "korr")?.days() == 3
}

test "staying put takes no days, and places that aren't joined have no way" {
  atlas = sample_atlas()
  expect atlas.way("unheard of", "unheard of")?.days() == 0
  expect atlas.way("korr", "dukana") is none
  expect atlas.way("unheard of", "korr") is none
}

type Spot = Int where 0 <= it < 6

// A slow, plain answer, by Floyd and Warshall's table of distances.
fn fewest_days(walks: [(Spot, Spot, WalkDays)]) -> List<List<Int>> {
  var table =
    List.filled_by(6, from => List.filled_by(6, to => if from == to { 0 } else { no_way }))
  for (from, to, days) in walks {
    table[from][to] = min(table[from][to], days)
    table[to][from] = table[from][to]
  }

  for middle in 0..6 {
    for from in 0..6 {
      for to in 0..6 {
        table[from][to] = min(table[from][to], table[from][middle] + table[middle][to])
      }
    }
  }

  table
}

const no_way = 1_000

test "every way is found, and none is slower than it need be" (
  walks: List<(Spot, Spot, WalkDays)>,
) {
  atlas = Atlas(walks.map(((from, to, days)) => Walk { from: "{from}", to: "{to}", days }))
  expected = fewest_days(walks)
  for from in 0..6 {
    for to in 0..6 {
      expect (atlas.way("{from}", "{to}")?.days() else no_way) == expected[from][to]
    }
  }
}
