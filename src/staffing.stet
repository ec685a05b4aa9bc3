// Who can do what, and how that works out in a week when nobody is away. Everyone may see it.
import fields
import server/backend { User }
import ../share/week { Weekday, Weekdays }
import ./cover_spec { can_spare }
import ./person { Person }
import ./posts { ListedPost }
import ./shift { Shift }
import ./state { State }
import ./team { Cover, Team }

// On the weekdays that they're `needed_on`, fewer posts could be filled if they alone were away.
pub data Colleague {
  key id: Text,
  name: Text,
  workdays: Weekdays,
  post_ids: List<Text>,
  needed_on: List<Weekday>,
}

pub Colleague is fields.Fields

pub data OrdinaryDay { key weekday: Weekday, cover: Cover }
pub data Staffing { posts: List<ListedPost>, people: List<Colleague>, week: List<OrdinaryDay> }

export query overview(_: User, db: State) -> Staffing {
  claim succeeds and every person in result.people {
    every weekday: Weekday {
      person.needed_on.has(weekday) == not can_spare(db, Shift { weekday }, [], person.id)
    }
  }

  everyone = Team(db)
  people = db.people.all().to_list().filter(((_, person)) => not person.has_left)
  Staffing {
    posts: posts.list(db),
    people: people.map(((id, person)) => describe(everyone, id, person)),
    week: Weekday.all.map(weekday => OrdinaryDay {
      weekday,
      cover: everyone.cover(Shift { weekday }, []),
    }),
  }
}

fn describe(everyone: Team, id: Text, person: Person) -> Colleague {
  Colleague {
    id,
    name: person.name,
    workdays: person.latest_workdays(),
    post_ids: person.post_ids.keys(),
    needed_on: Weekday.all.filter(
      weekday => everyone.effect_of(id, Shift { weekday }, []).blocks()
    ),
  }
}
