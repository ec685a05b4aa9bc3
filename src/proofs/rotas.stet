// Facts about rotas that hold whatever found them.
import ../cover_spec {
  can_do_without, can_replace, can_spare, can_take, filled_posts, is_fullest, is_rota,
  is_rota_without, posts_on, replaces,
}
import ../shift { Shift }
import ../state { State }

// Each post that's unfilled is among the `stuck` ones, and everyone at work who could take one of
// those is on one already.
pub spec fn is_stuck(db: State, shift: Shift, away: [Text], rota: [Text?], stuck: [Int]) -> Bool {
  is_rota_without(db, shift, away, rota) and every i, place in rota {
    if not stuck.has(i) {
      place is not none
    } else {
      every id: Text {
        if can_take(db, id, posts_on(db, shift)[i].0, shift) and not away.has(id) {
          any j in 0..rota.size { stuck.has(j) and rota[j] == some(id) }
        }
      }
    }
  }
}

pub proof fn filled_posts_are(rota: [Text?]) {
  claim filled_posts(rota).all_distinct(i => i)
  claim every i: Int {
    filled_posts(rota).has(i) == (0 <= i < rota.size and rota[i] is not none)
  }
}

pub proof fn fills_as_many(rota: [Text?], other: [Text?]) {
  require rota.size == other.size
  require every i in 0..rota.size { rota[i] is none or other[i] is not none }
  claim filled_posts(rota).size <= filled_posts(other).size

  filled_posts_are(rota)
  filled_posts_are(other)
  pigeonhole(filled_posts(rota), i => i, filled_posts(other))
}

// Pairs a post that the other rota fills with one that the stuck rota does. A stuck post goes with
// the one that its person is on, and any other with itself.
spec fn partner(rota: [Text?], stuck: [Int], other: [Text?], i: Int) -> Int {
  if stuck.has(i) and 0 <= i < other.size { rota.find(other[i]) else -1 } else { i }
}

// No rota fills more posts than a stuck one, and one that fills as many is stuck on the same posts.
proof fn compare_with_stuck(
  db: State,
  shift: Shift,
  away: [Text],
  rota: [Text?],
  stuck: [Int],
  other: [Text?],
) {
  require is_stuck(db, shift, away, rota, stuck) and is_rota_without(db, shift, away, other)
  claim filled_posts(other).size <= filled_posts(rota).size
  claim if filled_posts(other).size == filled_posts(rota).size {
    is_stuck(db, shift, away, other, stuck)
  }

  filled_posts_are(rota)
  filled_posts_are(other)
  prove every i in 0..other.size {
    if stuck.has(i) and other[i] is not none {
      j = partner(rota, stuck, other, i)
      0 <= j < rota.size and stuck.has(j) and rota[j] == other[i]
    }
  }

  prove filled_posts(other).all_distinct(i => partner(rota, stuck, other, i))
  pigeonhole(filled_posts(other), i => partner(rota, stuck, other, i), filled_posts(rota))
  if filled_posts(other).size == filled_posts(rota).size {
    prove every j in 0..rota.size {
      if rota[j] is not none {
        any i in 0..other.size { other[i] is not none and partner(rota, stuck, other, i) == j }
      }
    } by {
      prove filled_posts(rota).has(j)
    }

    prove every j in 0..rota.size { stuck.has(j) or other[j] is not none }
    prove every j in 0..rota.size {
      if stuck.has(j) and rota[j] is not none {
        any i in 0..other.size { stuck.has(i) and other[i] == rota[j] }
      }
    }
  }
}

pub proof fn stuck_rota_is_fullest(
  db: State,
  shift: Shift,
  away: [Text],
  rota: [Text?],
  stuck: [Int],
) {
  require is_stuck(db, shift, away, rota, stuck)
  claim is_fullest(db, shift, away, rota)
  claim can_do_without(db, shift, away) == not rota.has(none)

  prove every other: List<Text?> {
    if is_rota_without(db, shift, away, other) {
      filled_posts(other).size <= filled_posts(rota).size
        and (other.has(none) or not rota.has(none))
    }
  } by {
    compare_with_stuck(db, shift, away, rota, stuck, other)
    if not other.has(none) {
      fills_as_many(rota, other)
      filled_posts_are(rota)
      filled_posts_are(other)
      pigeonhole(filled_posts(rota), i => i, filled_posts(other))
    }
  }
}

// Any rota can keep its own people on the stuck posts, and take the rest from the stuck rota.
proof fn mixing_replaces(
  db: State,
  shift: Shift,
  away: [Text],
  person_id: Text,
  without: [Text?],
  stuck: [Int],
  rota: [Text?],
) {
  require is_stuck(db, shift, away, without, stuck) and is_rota(db, shift, rota)
  require not away.has(person_id) and not without.has(some(person_id))
  claim any other: List<Text?> { replaces(db, shift, away, person_id, rota, other) }

  mixed = range_list(0, rota.size)
    .map(i => (if stuck.has(i) { rota.get(i) } else { without.get(i) }) else none)
  prove mixed.size == rota.size and every i in 0..rota.size {
    mixed[i] == if stuck.has(i) { rota[i] } else { without[i] }
  }

  prove every i in 0..rota.size {
    if stuck.has(i) and rota[i] is some(id) {
      id != person_id and every j in 0..rota.size { stuck.has(j) or without[j] != rota[i] }
    }
  }

  prove is_rota(db, shift, mixed)
  prove replaces(db, shift, away, person_id, rota, mixed)
}

// `without` is the fullest rota without the person, and `with_them` is the fullest that may have
// them.
pub proof fn counts_decide(
  db: State,
  shift: Shift,
  away: [Text],
  person_id: Text,
  others: [Text],
  without: [Text?],
  with_them: [Text?],
  stuck: [Int],
) {
  require every id: Text { others.has(id) == (away.has(id) and id != person_id) }
  require is_fullest(db, shift, away + [person_id], without)
  require is_stuck(db, shift, others, with_them, stuck)

  spec is_as_full = filled_posts(without).size == filled_posts(with_them).size
  claim can_spare(db, shift, away, person_id) == is_as_full
  claim if is_as_full { can_replace(db, shift, away, person_id) }

  compare_with_stuck(db, shift, others, with_them, stuck, without)
  stuck_rota_is_fullest(db, shift, others, with_them, stuck)
  prove is_rota_without(db, shift, away, without) and not without.has(some(person_id))
  if is_as_full {
    prove every rota: List<Text?> {
      if is_rota(db, shift, rota) {
        any other: List<Text?> { replaces(db, shift, others, person_id, rota, other) }
      }
    } by {
      mixing_replaces(db, shift, others, person_id, without, stuck, rota)
    }

    prove every rota: List<Text?> {
      every other: List<Text?> {
        if replaces(db, shift, others, person_id, rota, other) {
          replaces(db, shift, away, person_id, rota, other)
        }
      }
    }

    prove can_replace(db, shift, away, person_id)
    prove every rota: List<Text?> {
      if is_rota(db, shift, rota) and every place in rota {
        if place is some(id) { id == person_id or not away.has(id) }
      } {
        filled_posts(rota).size <= filled_posts(without).size
      }
    } by {
      prove is_rota_without(db, shift, others, rota)
    }
  } else {
    prove every other: List<Text?> {
      if is_rota_without(db, shift, away, other) and not other.has(some(person_id)) {
        filled_posts(other).size < filled_posts(with_them).size
      }
    } by {
      prove is_rota_without(db, shift, away + [person_id], other)
    }

    prove every place in with_them {
      if place is some(id) { id == person_id or not away.has(id) }
    }
  }
}

pub proof fn full_rota_spares(
  db: State,
  shift: Shift,
  away: [Text],
  person_id: Text,
  without: [Text?],
) {
  require is_fullest(db, shift, away + [person_id], without) and not without.has(none)
  claim can_spare(db, shift, away, person_id) and can_replace(db, shift, away, person_id)

  counts_decide(
    db,
    shift,
    away,
    person_id,
    away.filter(id => id != person_id),
    without,
    without,
    [],
  )
}
