// Works out a day's cover from the posts, the ticks and who is away.
part proofs/team

import ./cover_spec {
  can_do_without, can_replace, can_spare, is_fullest, is_rota_without, posts_on,
}
import ./matching { Outcome, Shortage }
import ./person { Person }
import ./proofs/rotas
import ./shift { Shift }
import ./state { Post, State }

pub data Placement { post: Text, person: Text }

// Posts that have too few `people` between them. The other two lists are those who could have
// helped, had they been at work.
pub data Gap { posts: List<Text>, people: List<Text>, away: List<Text>, not_working: List<Text> }

// A short day's placements fill as many of its posts as can be filled.
pub type Cover = covered(List<Placement>) | short(gaps: List<Gap>, placements: List<Placement>)

// What one person's leave does to a day. It `breaks_cover` if the day is covered with them, and
// `worsens` it if it's short with them too, but by a post fewer.
pub type Effect = covered | short_anyway | breaks_cover | worsens

pub fn Effect.blocks(self) -> Bool { self is :breaks_cover | :worsens }

data Worker { id: Text, person: Person }

// `ticked` has the positions, among a Team's workers, of those who can do the post.
data Job { id: Text, post: Post, ticked: List<Int> }

// The posts and the people, read once so that many days can be worked out.
pub type Team { workers: List<Worker>, jobs: List<Job> }
  claim every worker in @workers { not worker.person.has_left }
  claim every job in @jobs {
    every at: Int {
      job.ticked.has(at) == (0 <= at < @workers.size and @workers[at].person.post_ids.has(job.id))
    }
  }

// It has each saved person who hasn't left, once and as they're saved, and nobody else.
spec fn Team.has_the_people(self, db: State) -> Bool {
  @workers.all_distinct(worker => worker.id)
    and (every worker in @workers { identical(db.people.row(worker.id), some(worker.person)) })
    and every id: Text {
      if db.people.row(id) is some(person) and not person.has_left {
        any worker in @workers { worker.id == id }
      }
    }
}

// It has each saved post, in order and as it's saved, and no other.
spec fn Team.has_the_posts(self, db: State) -> Bool {
  @jobs.map(job => (job.id, job.post)) == db.posts.entries()
}

pub spec fn Team.is_from(self, db: State) -> Bool { @has_the_people(db) and @has_the_posts(db) }

pub fn Team.new(db: State) -> Team {
  claim result.has_the_people(db)
  claim result.has_the_posts(db)

  var workers = db.people.all().to_list().map(((id, person)) => Worker { id, person })
  workers.retain(worker => not worker.person.has_left)

  // The search tries people in order, so this gives a post to its specialist before an all-rounder.
  workers.sort_by(worker => worker.person.post_ids.size)

  positions = List.filled_by(workers.size, at => at)
  jobs = db.posts.all().to_list().map(((id, post)) => Job {
    id,
    post,
    ticked: positions.filter(at => workers[at].person.post_ids.has(id)),
  })

  Team { workers, jobs }
}

// In these methods, `away` has the ids of the people who are on leave or absent.
pub fn Team.is_covered(self, shift: Shift, away: [Text]) -> Bool {
  // It's true just when some arrangement of the saved people fills the saved posts.
  claim every db: State {
    if @is_from(db) { result == can_do_without(db, shift, away) }
  }

  @fill(shift, away).is_covered()
}

// This compares the day with the person and without them, whether or not they're in `away`.
pub fn Team.effect_of(self, person_id: Text, shift: Shift, away: [Text]) -> Effect {
  claim every db: State {
    if @is_from(db) { result.blocks() == not can_spare(db, shift, away, person_id) }
  }

  claim every db: State {
    if @is_from(db) and not result.blocks() { can_replace(db, shift, away, person_id) }
  }

  without = @fill(shift, away + [person_id])
  prove every db: State {
    if @is_from(db) and without.is_covered() {
      can_spare(db, shift, away, person_id) and can_replace(db, shift, away, person_id)
    }
  } by {
    rotas.full_rota_spares(db, shift, away, person_id, @rota_of(without.arrangement))
  }

  if without.is_covered() { return :covered }
  others = away.filter(id => id != person_id)
  with_them = @fill(shift, others)
  prove every db: State {
    if @is_from(db) {
      can_spare(db, shift, away, person_id) == (with_them.filled() == without.filled())
        and (with_them.filled() != without.filled() or can_replace(db, shift, away, person_id))
    }
  } by {
    rotas.counts_decide(
      db,
      shift,
      away,
      person_id,
      others,
      @rota_of(without.arrangement),
      @rota_of(with_them.arrangement),
      short_posts(with_them),
    )
  }

  if with_them.filled() == without.filled() { return :short_anyway }
  if with_them.is_covered() { :breaks_cover } else { :worsens }
}

// The ids of the people without any one of whom fewer posts could be filled.
pub fn Team.indispensable(self, shift: Shift, away: [Text]) -> List<Text> {
  candidates = @candidates(shift, away)
  matching.indispensable(candidates, matching.fill(candidates).arrangement)
    .map(at => @workers[at].id)
}

pub fn Team.cover(self, shift: Shift, away: [Text]) -> Cover {
  // A day is shown as short just when no arrangement exists.
  claim every db: State {
    if @is_from(db) { (result is :covered(_)) == can_do_without(db, shift, away) }
  }

  claim every db: State {
    if @is_from(db) and result is :covered(shown) | :short(_, shown) {
      names_fullest_rota(shown, db, shift, away)
    }
  } by {
    if result is :covered(shown) | :short(_, shown) {
      placements_name_rota(self, db, shift, away, @fill(shift, away).arrangement, shown)
    }
  }

  claim if result is :short(gaps, _) {
    gaps.size > 0 and every gap in gaps { gap.people.size < gap.posts.size }
  }

  (jobs, outcome) = (@jobs_on(shift), @fill(shift, away))
  placements = @placements(jobs, outcome.arrangement)
  if outcome.is_covered() { return :covered(placements) }
  :short(outcome.shortages.map(shortage => @explain(shortage, jobs, shift)), placements)
}

fn Team.placements(self, jobs: [Job], arrangement: [Int?]) -> List<Placement> {
  require arrangement.size == jobs.size
  claim @names_arrangement(result, jobs, arrangement)

  posts = List.filled_by(jobs.size, i => i)
  filled = posts.filter(i => arrangement[i] is not none)
  prove posts == range_list(0, arrangement.size)
  prove filled == cover_spec.filled_posts(arrangement)
  filled.map(i => Placement {
    post: jobs[i].post.name,
    person: @workers[arrangement[i] else panic("it's filled")].person.name,
  })
}

// These are the saved names of a rota's filled posts and their people. None of them is away, and no
// such rota fills more posts.
spec fn names_fullest_rota(shown: [Placement], db: State, shift: Shift, away: [Text]) -> Bool {
  any rota: List<Text?> {
    filled = cover_spec.filled_posts(rota)
    is_fullest(db, shift, away, rota) and shown.size == filled.size and every i, post in filled {
      shown[i].post == posts_on(db, shift)[post].1.name
        and rota[post] is some(person_id)
        and db.people.row(person_id) is some(person)
        and shown[i].person == person.name
    }
  }
}

fn Team.jobs_on(self, shift: Shift) -> List<Job> {
  @jobs.filter(job => job.post.weekdays.has(shift.weekday))
}

fn Team.fill(self, shift: Shift, away: [Text]) -> Outcome {
  // Each post that's filled has a different person, who can do it and is at work. Each shortage has
  // fewer people than posts, and overlooks nobody who could take one of them.
  claim @is_answer(shift, away, result)
  claim every db: State {
    if @is_from(db) { @holds_of_saved_rows(db, shift, away, result) }
  } by {
    answer_holds_of_saved_rows(self, db, shift, away, result)
  }

  matching.fill(@candidates(shift, away))
}

fn Team.candidates(self, shift: Shift, away: [Text]) -> List<List<Int>> {
  claim result.size == @jobs_on(shift).size and every i, job in @jobs_on(shift) {
    every at: Int { result[i].has(at) == @can_place(at, job, shift, away) }
  }

  is_at_work = @workers.map(worker => worker.person.works(shift) and not away.has(worker.id))
  @jobs_on(shift).map(job => job.ticked.filter(at => is_at_work[at]))
}

fn Team.explain(self, shortage: Shortage, jobs: [Job], shift: Shift) -> Gap {
  ticked = Set.of(shortage.posts.flat_map(post => copy jobs[post].ticked))
  missing = ticked.keys().filter(at => not shortage.people.has(at))
  Gap {
    posts: shortage.posts.map(post => Text(jobs[post].post.name)),
    people: @names(shortage.people),
    away: @names(missing.filter(at => @workers[at].person.works(shift))),
    not_working: @names(missing.filter(at => not @workers[at].person.works(shift))),
  }
}

fn Team.names(self, positions: [Int]) -> List<Text> {
  positions.map(at => Text(@workers[at].person.name)).sorted()
}
