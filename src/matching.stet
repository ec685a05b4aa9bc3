// Gives as many posts as it can a different person, and shows why the rest can't have one.
//
// Posts and people are numbers here, and `candidates[post]` lists the people who could take that
// post, with the best first.

// Posts that have fewer people between them than there are posts.
pub data Shortage { posts: List<Int>, people: List<Int> }

// An arrangement has the person for each post, in the posts' order, or none if it's unfilled.
pub data Outcome { arrangement: List<Int?>, shortages: List<Shortage> }

pub fn Outcome.is_covered(self) -> Bool { @shortages.is_empty() }

pub fn Outcome.filled(self) -> Int { @arrangement.count(place => place is not none) }

// The search only proposes an answer. Each one is checked here, and the claims rest on that check.
pub fn fill(candidates: [List<Int>]) -> Outcome {
  claim is_arrangement(candidates, result.arrangement)
  claim every shortage in result.shortages { is_shortage(candidates, shortage) }
  claim result.explains_unfilled_posts()

  found = search(candidates)
  if not found.is_right(candidates) { panic("the search for cover gave a wrong answer") }
  found
}

// Given an arrangement that fills as many posts as can be filled, returns the people who are in
// every such arrangement. Anyone who has no post can be spared, and so can anyone whose post could
// be taken by someone who can be spared.
pub fn indispensable(candidates: [List<Int>], arrangement: [Int?]) -> Set<Int> {
  var needed = Set.of(arrangement.filter_map(place => place))

  // Each round but the last spares someone, so this many are enough.
  for _ in arrangement {
    size_before = needed.size
    for post, place in arrangement {
      person = place else continue
      if needed.has(person) and candidates[post].any(other => not needed.has(other)) {
        needed.swap_remove(person)
      }
    }

    if needed.size == size_before { break }
  }

  needed
}

// ## What an answer means

// Each post that's filled has someone who can do it, and nobody does two jobs.
pub spec fn is_arrangement(candidates: [List<Int>], chosen: [Int?]) -> Bool {
  chosen.size == candidates.size and every post in 0..chosen.size {
    if chosen[post] is some(person) {
      candidates[post].has(person) and every other in 0..post { chosen[other] != chosen[post] }
    }
  }
}

// Everyone who could take one of its posts is among its people, and they're too few.
pub spec fn is_shortage(candidates: [List<Int>], shortage: Shortage) -> Bool {
  shortage.people.size < shortage.posts.size
    and shortage.posts.all_distinct(post => post)
    and every post in shortage.posts {
      0 <= post < candidates.size
        and every person in candidates[post] { shortage.people.has(person) }
    }
}

// Each unfilled post is in a shortage. Each shortage has such a post, and all of its people are on
// its other posts, so no arrangement could fill more.
pub spec fn Outcome.explains_unfilled_posts(self) -> Bool {
  (every post, place in @arrangement {
    place is not none or any shortage in @shortages { shortage.posts.has(post) }
  })
    and every shortage in @shortages {
      (any post in shortage.posts { @arrangement.get(post) is some(none) })
        and every person in shortage.people {
          any post in shortage.posts { @arrangement.get(post) is some(some(it)) and it == person }
        }
    }
}

// Nobody is refused leave for want of a cleverer arrangement.
pub proof fn shortage_rules_out_cover(candidates: [List<Int>], shortage: Shortage, chosen: [Int?]) {
  require is_shortage(candidates, shortage)
  claim not is_arrangement(candidates, chosen) or chosen.has(none)

  if is_arrangement(candidates, chosen) and not chosen.has(none) {
    pigeonhole(shortage.posts, post => (chosen.get(post) else none) else 0, shortage.people)
  }
}

// ## Checking an answer

fn Outcome.is_right(self, candidates: [List<Int>]) -> Bool {
  if @arrangement.size != candidates.size { return false }
  for post, place in @arrangement {
    is_right = match place {
      some(person) => candidates[post].has(person) and not @arrangement[..post].has(place)
      none => @shortages.any(shortage => shortage.posts.has(post))
    }

    if not is_right { return false }
  }

  @shortages.all(it => it.is_real(candidates) and it.is_used_up(@arrangement))
}

fn Shortage.is_used_up(self, arrangement: [Int?]) -> Bool {
  @posts.any(post => arrangement[post] is none)
    and @people.all(person => @posts.any(post => arrangement[post] == person))
}

fn Shortage.is_real(self, candidates: [List<Int>]) -> Bool {
  @people.size < @posts.size
    and has_no_repeats(@posts)
    and @posts.all(post => candidates.get(post) is some(able) and able.all(it => @people.has(it)))
}

fn has_no_repeats(numbers: [Int]) -> Bool {
  claim result == numbers.all_distinct(number => number)

  for i, number in numbers {
    if numbers[..i].has(number) { return false }
  }

  true
}

// ## The search

// This is Kuhn's algorithm, which fills the posts one at a time.
fn search(candidates: [List<Int>]) -> Outcome {
  var post_of = Map<Int, Int>(), shortages = List<Shortage>()
  for post in 0..candidates.size {
    var asked = Set<Int>()
    if find_someone(candidates, post, edit post_of, edit asked) { continue }

    // Everyone who was asked is stuck in a post, so with this one they have a post too many.
    posts = asked.map(person => post_of[person]) + [post]
    add_shortage(edit shortages, Shortage { posts, people: asked.keys() })
  }

  var arrangement = List<Int?>.filled(candidates.size, none)
  for person, post in post_of { arrangement[post] = person }
  Outcome { arrangement, shortages }
}

// Fills a post with someone who is free, or else with someone whose own post can be filled in turn.
// Nothing is moved if it returns false.
// allow(may-not-terminate): each deeper call has asked one more person, who has a post already.
fn find_someone(
  candidates: [List<Int>],
  post: Int,
  edit post_of: Map<Int, Int>,
  edit asked: Set<Int>,
) -> Bool {
  if candidates[post].first_where(person => not post_of.has(person)) is some(free) {
    post_of[free] = post
    return true
  }

  for person in candidates[post] {
    if not asked.add(person) { continue }
    their_post = post_of[person]
    if find_someone(candidates, their_post, edit post_of, edit asked) {
      post_of[person] = post
      return true
    }
  }

  false
}

// Shortages that have a person in common are one problem, so they're joined.
fn add_shortage(edit shortages: List<Shortage>, found: Shortage) {
  var posts = Set.of(found.posts), people = Set.of(found.people)
  for other in shortages {
    if other.people.any(person => found.people.has(person)) {
      posts.extend(other.posts)
      people.extend(other.people)
    }
  }

  shortages.retain(other => not other.posts.any(post => posts.has(post)))
  shortages.push(Shortage { posts: posts.keys().sorted(), people: people.keys().sorted() })
}
