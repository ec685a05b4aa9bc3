expect fill([]) == Outcome { arrangement: [], shortages: [] }

expect fill([[]])
  == Outcome { arrangement: [none], shortages: [Shortage { posts: [0], people: [] }] }

test "one person who can do two posts doesn't cover both" {
  expect fill([[7], [7]])
    == Outcome { arrangement: [7, none], shortages: [Shortage { posts: [0, 1], people: [7] }] }
}

test "people move along to free the only one who can do the last post" {
  expect fill([[1, 2], [2, 3], [3, 4], [1]]) == Outcome { arrangement: [2, 3, 4, 1], shortages: [] }
}

test "a shortage leaves out the posts that have enough people" {
  expect fill([[1, 2], [1, 3, 4, 5], [1, 2], [2]]).shortages
    == [Shortage { posts: [0, 2, 3], people: [1, 2] }]
}

test "shortages are joined only if they have someone in common" {
  expect fill([[1], [1], [1], [2], [2], []]).shortages == [
    Shortage { posts: [0, 1, 2], people: [1] },
    Shortage { posts: [3, 4], people: [2] },
    Shortage { posts: [5], people: [] },
  ]
}

test "an answer that leaves a post unfilled for no reason is rejected" {
  shortages = [Shortage { posts: [0, 1, 2], people: [1, 2] }]
  candidates: List<List<Int>> = [[1, 2], [1], [1]]
  expect Outcome { arrangement: [2, 1, none], shortages }.is_right(candidates)
  expect not Outcome { arrangement: [1, none, none], shortages }.is_right(candidates)
  expect not Outcome { arrangement: [2, 1, none], shortages: [] }.is_right(candidates)
}

// The most posts that can be filled at once, found by trying everything.
fn most_filled(candidates: [List<Int>], busy: [Int]) -> Int {
  able = candidates.first() else return 0
  var most = most_filled(candidates[1..], busy)
  for person in able {
    if not busy.has(person) {
      most = max(most, 1 + most_filled(candidates[1..], busy + [person]))
    }
  }

  most
}

fn expect_best_answer(candidates: [List<Int>]) {
  (most, outcome) = (most_filled(candidates, []), fill(candidates))
  placed = outcome.arrangement.filter_map(place => place)
  expect placed.size == most and outcome.is_covered() == (most == candidates.size)
  needed = placed.filter(person => most_filled(candidates, [person]) < most)
  expect indispensable(candidates, outcome.arrangement) == Set.of(needed)

  expect outcome.shortages.sum(it => it.posts.size - it.people.size) == candidates.size - most
  for shortage in outcome.shortages {
    expect shortage.people.all(person => shortage.posts.any(it => candidates[it].has(person)))
  }
}

fn people_in(ticks: Int) -> List<Int> {
  List.filled_by(8, person => person).filter(person => (ticks >> person) & 1 == 1)
}

test "it agrees with trying everything, however four people are ticked for four posts" {
  for ticks in 0..(1 << 16) {
    expect_best_answer(List.filled_by(4, post => people_in((ticks >> (4 * post)) & 15)))
  }
}

test "it agrees with trying everything for seven posts" (ticks: [(u8, u8); 7]) {
  expect_best_answer(ticks.map(((a, b)) => people_in(a & b)))
}
