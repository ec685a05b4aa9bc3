// The search works with positions in a team. These lemmas carry its answers over to the saved rows.
part of team

spec fn Team.can_place(self, at: Int, job: Job, weekday: Weekday, away: [Text]) -> Bool {
  @workers.get(at) is some(worker)
    and worker.person.post_ids.has(job.id)
    and worker.person.workdays.has(weekday)
    and not away.has(worker.id)
}

spec fn Team.is_arrangement(self, weekday: Weekday, away: [Text], chosen: [Int]) -> Bool {
  jobs = @jobs_on(weekday)
  chosen.size == jobs.size
    and chosen.all_distinct(at => at)
    and every i, at in chosen { @can_place(at, jobs[i], weekday, away) }
}

spec fn Team.is_shortage(self, weekday: Weekday, away: [Text], shortage: Shortage) -> Bool {
  jobs = @jobs_on(weekday)
  shortage.people.size < shortage.posts.size
    and shortage.posts.all_distinct(post => post)
    and every post in shortage.posts {
      0 <= post < jobs.size and every at in 0..@workers.size {
        if @can_place(at, jobs[post], weekday, away) { shortage.people.has(at) }
      }
    }
}

spec fn Team.is_answer(self, weekday: Weekday, away: [Text], outcome: Outcome) -> Bool {
  match outcome {
    :filled(chosen) => @is_arrangement(weekday, away, chosen)
    :short(found) => found.size > 0
      and every shortage in found { @is_shortage(weekday, away, shortage) }
  }
}

spec fn Team.ids_at(self, positions: [Int]) -> List<Text> {
  positions.map(at => @workers.get(at)?.id else "")
}

spec fn Team.holds_of_saved_rows(
  self,
  db: State,
  weekday: Weekday,
  away: [Text],
  outcome: Outcome,
) -> Bool {
  match outcome {
    :filled(chosen) => is_rota(db, weekday, @ids_at(chosen)) and can_do_without(db, weekday, away)
    :short(_) => not can_do_without(db, weekday, away)
  }
}

proof fn answer_holds_of_saved_rows(
  team: Team,
  db: State,
  weekday: Weekday,
  away: [Text],
  outcome: Outcome,
) {
  require team.is_from(db) and team.is_answer(weekday, away, outcome)
  claim team.holds_of_saved_rows(db, weekday, away, outcome)

  match outcome {
    :filled(chosen) => arrangement_gives_rota(team, db, weekday, away, chosen)
    :short(found) => {
      prove every rota: List<Text> {
        if is_rota(db, weekday, rota) {
          any id in rota { away.has(id) }
        }
      } by {
        shortage_rules_out_rota(team, db, weekday, away, found[0], rota)
      }
    }
  }
}

proof fn jobs_are_the_posts(team: Team, db: State, weekday: Weekday) {
  require team.has_the_posts(db)
  claim team.jobs_on(weekday).map(job => (job.id, job.post)) == posts_on(db, weekday)
}

proof fn arrangement_gives_rota(
  team: Team,
  db: State,
  weekday: Weekday,
  away: [Text],
  chosen: [Int],
) {
  require team.is_from(db) and team.is_arrangement(weekday, away, chosen)
  claim is_rota(db, weekday, team.ids_at(chosen))
  claim can_do_without(db, weekday, away)

  jobs_are_the_posts(team, db, weekday)
  rota = team.ids_at(chosen)
  prove rota.all_distinct(id => id)
  prove is_rota(db, weekday, rota)
  prove every id in rota { not away.has(id) }
}

proof fn shortage_rules_out_rota(
  team: Team,
  db: State,
  weekday: Weekday,
  away: [Text],
  shortage: Shortage,
  rota: List<Text>,
) {
  require team.is_from(db)
    and team.is_shortage(weekday, away, shortage)
    and is_rota(db, weekday, rota)
  claim any id in rota { away.has(id) }

  jobs_are_the_posts(team, db, weekday)
  if every id in rota { not away.has(id) } {
    too_few = team.ids_at(shortage.people)
    prove every post in shortage.posts { too_few.has(rota[post]) } by {
      prove cover_spec.can_take(db, rota[post], team.jobs_on(weekday)[post].id, weekday)
      at = team.workers.find_where(worker => worker.id == rota[post]) else -1
      prove 0 <= at < team.workers.size
      prove team.can_place(at, team.jobs_on(weekday)[post], weekday, away)
      prove shortage.people.has(at)
    }

    pigeonhole(shortage.posts, post => rota.get(post) else "", too_few)
  }
}

proof fn placements_name_rota(
  team: Team,
  db: State,
  weekday: Weekday,
  away: [Text],
  chosen: [Int],
  shown: [Placement],
) {
  require team.is_from(db) and team.is_arrangement(weekday, away, chosen)
  require shown.size == chosen.size and every i, placement in shown {
    placement.post == team.jobs_on(weekday)[i].post.name
      and placement.person == team.workers[chosen[i]].person.name
  }

  claim names_a_rota(shown, db, weekday, away)

  jobs_are_the_posts(team, db, weekday)
  arrangement_gives_rota(team, db, weekday, away, chosen)
  rota = team.ids_at(chosen)
  prove every person_id in rota { not away.has(person_id) }
  prove every i in 0..rota.size { shown[i].post == posts_on(db, weekday)[i].1.name }
  prove every i, person_id in rota {
    db.people.row(person_id) is some(person) and shown[i].person == person.name
  }
}
