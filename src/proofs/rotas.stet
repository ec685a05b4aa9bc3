// Facts about rotas that hold whatever found them.
import ../../share/week { Weekday }
import ../cover_spec { can_do_without, can_take, is_fullest, is_rota_without, posts_on }
import ../state { State }

// Each post that's unfilled is among the `stuck` ones, and everyone at work who could take one of
// those is on one already.
pub spec fn is_stuck(
  db: State,
  weekday: Weekday,
  away: [Text],
  rota: [Text?],
  stuck: [Int],
) -> Bool {
  is_rota_without(db, weekday, away, rota) and every i, place in rota {
    if not stuck.has(i) {
      place is not none
    } else {
      every id: Text {
        if can_take(db, id, posts_on(db, weekday)[i].0, weekday) and not away.has(id) {
          any j in 0..rota.size { stuck.has(j) and rota[j] == some(id) }
        }
      }
    }
  }
}

pub proof fn stuck_rota_is_fullest(
  db: State,
  weekday: Weekday,
  away: [Text],
  rota: [Text?],
  stuck: [Int],
) {
  require is_stuck(db, weekday, away, rota, stuck)
  claim is_fullest(db, weekday, away, rota)
  claim can_do_without(db, weekday, away) == not rota.has(none)
}
