// The search works with positions in a team. These lemmas carry its answers over to the saved rows.
part of team

spec fn Team.can_place(self, at: Int, job: Job, shift: Shift, away: [Text]) -> Bool {
  @workers.get(at) is some(worker)
    and worker.person.post_ids.has(job.id)
    and cover_spec.works(worker.person, shift)
    and not away.has(worker.id)
}

spec fn Team.is_arrangement(self, shift: Shift, away: [Text], chosen: [Int?]) -> Bool {
  jobs = @jobs_on(shift)
  chosen.size == jobs.size and every i, place in chosen {
    if place is some(at) {
      @can_place(at, jobs[i], shift, away) and every other in 0..i { chosen[other] != place }
    }
  }
}

spec fn Team.is_shortage(self, shift: Shift, away: [Text], shortage: Shortage) -> Bool {
  jobs = @jobs_on(shift)
  shortage.people.size < shortage.posts.size
    and shortage.posts.all_distinct(post => post)
    and every post in shortage.posts {
      0 <= post < jobs.size and every at in 0..@workers.size {
        if @can_place(at, jobs[post], shift, away) { shortage.people.has(at) }
      }
    }
}

spec fn Team.is_answer(self, shift: Shift, away: [Text], outcome: Outcome) -> Bool {
  @is_arrangement(shift, away, outcome.arrangement)
    and outcome.explains_unfilled_posts()
    and every shortage in outcome.shortages { @is_shortage(shift, away, shortage) }
}

spec fn Team.rota_of(self, chosen: [Int?]) -> List<Text?> {
  chosen.map(place => if place is some(at) { @workers.get(at)?.id } else { none })
}

spec fn Team.holds_of_saved_rows(
  self,
  db: State,
  shift: Shift,
  away: [Text],
  outcome: Outcome,
) -> Bool {
  rota = @rota_of(outcome.arrangement)
  is_fullest(db, shift, away, rota)
    and rotas.is_stuck(db, shift, away, rota, short_posts(outcome))
    and outcome.filled() == cover_spec.filled_posts(rota).size
    and outcome.is_covered() == not rota.has(none)
    and outcome.is_covered() == can_do_without(db, shift, away)
}

spec fn short_posts(outcome: Outcome) -> List<Int> {
  range_list(0, outcome.arrangement.size)
    .filter(post => outcome.shortages.any(shortage => shortage.posts.has(post)))
}

proof fn answer_holds_of_saved_rows(
  team: Team,
  db: State,
  shift: Shift,
  away: [Text],
  outcome: Outcome,
) {
  require team.is_from(db) and team.is_answer(shift, away, outcome)
  claim team.holds_of_saved_rows(db, shift, away, outcome)

  rota = team.rota_of(outcome.arrangement)
  arrangement_gives_rota(team, db, shift, away, outcome.arrangement)
  shortages_give_stuck_posts(team, db, shift, away, outcome)
  rotas.stuck_rota_is_fullest(db, shift, away, rota, short_posts(outcome))
  counts_agree(outcome.arrangement, rota)
  prove outcome.is_covered() == not outcome.arrangement.has(none) by {
    if outcome.shortages.first() is some(shortage) {
      prove any post in shortage.posts { outcome.arrangement.get(post) is some(none) }
    }
  }
}

proof fn counts_agree(chosen: [Int?], rota: [Text?]) {
  require chosen.size == rota.size
    and every i in 0..rota.size { (chosen[i] is none) == (rota[i] is none) }
  claim chosen.count(place => place is not none) == cover_spec.filled_posts(rota).size
  claim chosen.has(none) == rota.has(none)
}

proof fn jobs_are_the_posts(team: Team, db: State, shift: Shift) {
  require team.has_the_posts(db)
  claim team.jobs_on(shift).map(job => (job.id, job.post)) == posts_on(db, shift)
}

proof fn arrangement_gives_rota(team: Team, db: State, shift: Shift, away: [Text], chosen: [Int?]) {
  require team.is_from(db) and team.is_arrangement(shift, away, chosen)
  claim is_rota_without(db, shift, away, team.rota_of(chosen))

  jobs_are_the_posts(team, db, shift)
}

proof fn shortages_give_stuck_posts(
  team: Team,
  db: State,
  shift: Shift,
  away: [Text],
  outcome: Outcome,
) {
  require team.is_from(db) and team.is_answer(shift, away, outcome)
  claim rotas.is_stuck(db, shift, away, team.rota_of(outcome.arrangement), short_posts(outcome))

  jobs_are_the_posts(team, db, shift)
  arrangement_gives_rota(team, db, shift, away, outcome.arrangement)
  (rota, stuck) = (team.rota_of(outcome.arrangement), short_posts(outcome))
  prove every i in 0..rota.size {
    stuck.has(i) == any shortage in outcome.shortages { shortage.posts.has(i) }
  } by {
    prove range_list(0, rota.size)[i] == i
  }

  prove every shortage in outcome.shortages {
    every post in shortage.posts {
      every id: Text {
        if cover_spec.can_take(db, id, posts_on(db, shift)[post].0, shift) and not away.has(id) {
          any j in 0..rota.size { stuck.has(j) and rota[j] == some(id) }
        }
      }
    }
  } by {
    at = team.workers.find_where(worker => worker.id == id) else -1
    prove 0 <= at < team.workers.size
    prove team.can_place(at, team.jobs_on(shift)[post], shift, away)
    prove shortage.people.has(at)
    j = shortage.posts.first_where(it => outcome.arrangement.get(it) == some(some(at))) else -1
    prove 0 <= j < rota.size and stuck.has(j) and rota[j] == some(id)
  }
}

spec fn Team.names_arrangement(self, shown: [Placement], jobs: [Job], chosen: [Int?]) -> Bool {
  filled = cover_spec.filled_posts(chosen)
  shown.size == filled.size and every i, post in filled {
    jobs.get(post) is some(job)
      and chosen.get(post) is some(some(at))
      and @workers.get(at) is some(worker)
      and shown[i].post == job.post.name
      and shown[i].person == worker.person.name
  }
}

proof fn placements_name_rota(
  team: Team,
  db: State,
  shift: Shift,
  away: [Text],
  chosen: [Int?],
  shown: [Placement],
) {
  require team.is_from(db) and team.is_arrangement(shift, away, chosen)
  require is_fullest(db, shift, away, team.rota_of(chosen))
  require team.names_arrangement(shown, team.jobs_on(shift), chosen)
  claim names_fullest_rota(shown, db, shift, away)

  jobs_are_the_posts(team, db, shift)
  rota = team.rota_of(chosen)
  filled = cover_spec.filled_posts(rota)
  prove filled == cover_spec.filled_posts(chosen)
  prove every i, post in filled { shown[i].post == posts_on(db, shift)[post].1.name }
  prove every i, post in filled {
    rota[post] is some(person_id)
      and db.people.row(person_id) is some(person)
      and shown[i].person == person.name
  }
}
