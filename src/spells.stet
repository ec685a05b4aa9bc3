// Who is away, and when. Cover, the calendar, the day back and the managers' warning all start
// from one list of spells, in which leave and absence look alike.
import time { Date }
import ../share/period { Period }
import ./cover_spec { is_absent, is_away, is_on_leave }
import ./request { Request }
import ./state { State }

pub type Source = request | absence

// The days of one request or absence. `id` is its key in the table that `source` names.
pub data Spell { source: Source, id: Text, person_id: Text, days: Period }

pub fn of_request(id: Str, request: Request) -> Spell {
  Spell { source: :request, id, person_id: request.person_id, days: request.days }
}

pub spec fn has_spell(spells: [Spell], person_id: Text, date: Date) -> Bool {
  any spell in spells {
    spell.person_id == person_id and spell.days.first <= date <= spell.days.last
  }
}

// These are just the days that each person is away, from this date on.
pub spec fn are_spells_from(spells: [Spell], db: State, first: Date) -> Bool {
  every person_id: Text {
    every date: Date {
      if first <= date {
        is_away(db, person_id, date) == has_spell(spells, person_id, date)
      }
    }
  }
}

// The accepted leave and the absences that stand, apart from those that are over before this date.
pub fn away_from(db: State, first: Date) -> List<Spell> {
  claim are_spells_from(result, db, first)

  leave_from(db, first) + absences_from(db, first)
}

// The ids of the people who have a spell on this date.
pub fn people_on(spells: [Spell], date: Date) -> List<Text> {
  claim every id: Text { result.has(id) == has_spell(spells, id, date) }

  spells.filter(it => it.days.has(date)).map(it => it.person_id)
}

fn leave_from(db: State, first: Date) -> List<Spell> {
  claim every person_id: Text {
    every date: Date {
      if first <= date {
        is_on_leave(db, person_id, date) == has_spell(result, person_id, date)
      }
    }
  }

  found = db.requests.all_by(it => it.accepted_until).from(Int(first.day_number())).to_list()

  // The store says which keys a walk gives, and that each comes with its own row.
  prove every id: Text {
    if db.requests.row(id) is some(request) and request.status is :accepted {
      request.days.last < first or found.map(row => row.0).has(id)
    }
  }

  found.map(((id, request)) => of_request(id, request))
}

fn absences_from(db: State, first: Date) -> List<Spell> {
  claim every person_id: Text {
    every date: Date {
      if first <= date {
        is_absent(db, person_id, date) == has_spell(result, person_id, date)
      }
    }
  }

  found = db.absences.all_by(it => it.until).from(Int(first.day_number())).to_list()
  prove every id: Text {
    if db.absences.row(id) is some(absence) and not absence.is_cancelled {
      absence.days.last < first or found.map(row => row.0).has(id)
    }
  }

  found.map(((id, it)) => Spell { source: :absence, id, person_id: it.person_id, days: it.days })
}
