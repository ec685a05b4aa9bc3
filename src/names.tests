// Two people can't be given one name, and nor can two posts.
import calls { Edit, ExportCall }
import random
import tasks
import test_tabs { css }
import server/scenarios { checkpoint, start, wait }
import ./account
import ./depot { account_of, as_manager, invited, mail_to, post_named, signed_in }
import ./main { play }
import ./old_book { play_on_old_book }
import ./people { PersonDetails }
import ./posts { PostDetails }
import ./state { Name }

with scenarios

// Returns false if the call is refused over its name.
fn is_saved<T: Owned>(call: ExportCall<T>) -> Bool {
  _ = as_manager().send(call) catch e {
    expect e.field == "name" and e.message.contains("surname")
    return false
  }

  true
}

fn invites(login: Str, name: Name) -> Bool {
  is_saved(Server.people.invite(name, "{login}@example.com", :employee))
}

fn updates(login: Str, make_edit: fn(edit PersonDetails)) -> Bool {
  person = account_of(as_manager(), login)
  var details = copy person.details
  make_edit(edit details)
  is_saved(Server.people.update(person.id, Edit.of(person.details, details)))
}

fn renames(login: Str, name: Name) -> Bool {
  updates(login, details => { details.name = name })
}

fn everyones_names() -> List<Text> {
  as_manager().send(Server.people.list()).map(it => Text(it.details.name))
}

fn is_post_saved<T: Owned>(call: ExportCall<T>) -> Bool {
  _ = as_manager().send(call) catch e {
    expect e.field == "name" and e.message == "There's already a post with that name."
    return false
  }

  true
}

fn adds_post(name: Name) -> Bool { is_post_saved(Server.posts.add(PostDetails { name })) }

fn updates_post(name: Str, details: PostDetails) -> Bool {
  post = post_named(as_manager(), name)
  is_post_saved(Server.posts.update(post.id, Edit.of(post.details, details)))
}

test "a second Sam isn't invited, and gets no account and no mail" {
  play(() => {
    since = checkpoint()
    expect invites("sam", "Sam")
    expect not invites("other", each("Sam", " SAM "))
    wait(1m)
    expect everyones_names() == ["Manager", "Sam"] and mail_to("other", since).is_empty()
  })
}

test "a name is held by someone who is invited or has left, and they can keep it" {
  play(() => {
    (_, (_, cy_id)) = (invited("bo"), invited("cy"))
    expect invites("sam", "Sam") and not renames("bo", "sam")
    expect renames("sam", "SAM") and invites("sam", "Sam") and invites("samk", "Sam K")
    expect as_manager().send(Server.people.invite("Sam", "samk@example.com", :employee)) fails e
      and e.message == "That address has already been invited, for Sam K."
    as_manager().send(Server.people.set_left(cy_id, true))
    expect not invites("other", "Cy")
    expect everyones_names() == ["Manager", "bo", "cy", "Sam", "Sam K"]
  })
}

test "an accent counts in a name, but not how it was typed" {
  play(() => {
    expect invites("zoe", "Zoë")
    expect not invites("other", "ZOE\u{308}") and invites("other", "Zoe")
  })
}

test "a doubled, no-break or zero-width space doesn't make a new name, but a missing one does" {
  play(() => {
    _ = invited("bo")
    expect invites("ann", "Ann Lee")
    lookalikes: List<Name> = ["Ann  Lee", "Ann\u{a0}Lee", "Ann Lee\u{200b}"]
    for name in lookalikes {
      expect not invites("other", name) and not renames("bo", name)
    }

    expect invites("other", "AnnLee")
    expect adds_post("Goods in") and not adds_post("Goods  in")
  })
}

test "people and posts whose names already read alike can keep them, and be edited" {
  (people, posts) = ([("Ann Lee", "ann"), ("Ann  Lee", "annie")], ["Goods in", "Goods  in"])
  play_on_old_book(people, posts: posts, () => {
    for (name, login) in people {
      expect updates(login, details => { details.workdays = [:monday] }) and invites(login, name)
    }

    for name in posts {
      expect updates_post(name, PostDetails { name, weekdays: [:monday] })
    }

    expect updates_post("Goods  in", PostDetails { name: "Goods out" })
    expect not updates_post("Goods out", PostDetails { name: "Goods  in" })
  })
}

test "a book that has two Sams opens, and each can keep the name but not take it back" {
  play_on_old_book([("Sam", "sam"), ("Sam", "samk")], () => {
    expect updates("sam", details => { details.workdays = [:monday] })
    expect invites("sam", "Sam") and invites("samk", "Sam") and not invites("other", "Sam")
    expect renames("samk", "Sam K") and not renames("samk", "Sam")
    expect everyones_names().sorted() == ["Manager", "Sam", "Sam K"]
  })
}

test "a manager is added from the settings though their name is taken" {
  play(() => {
    start(["ADMIN_EMAIL=second@example.com"])
    expect signed_in("second").send(Server.account.me()).is_manager
    expect everyones_names() == ["Manager", "Manager"]
  })
}

test "when three Sams are invited at once, exactly one is added" {
  play(() => {
    manager = as_manager()
    simulate(only: [], () => {
      replies = tasks.map_index(3, i => {
        manager.post_call(Server.people.invite("Sam", "sam{i}@example.com", :employee))
      })

      expect replies.count(reply => reply.contains("surname")) == 2
      expect everyones_names() == ["Manager", "Sam"]
    })
  })
}

test "both forms say beside the name that it's taken" with test_tabs {
  play(() => {
    expect invites("sam", "Sam")
    tab = as_manager().open_tab("/people")
    refusal = "Someone in the book already has that name. Try adding a surname."
    name_field = css("dialog form > div:first-of-type")
    tab.click("Invite someone")
    tab.type("Their name", "sam")
    tab.type("Their email", "other@example.com")
    tab.click("Send invitation")
    expect tab.has_text(name_field, "Their name") and tab.has_text(name_field, refusal)

    tab.click("Cancel")
    tab.click("Change Manager")
    tab.click("Edit name and days")
    tab.type("Name", "sam")
    tab.click("Save")
    expect tab.has_text(name_field, "Name") and tab.has_text(name_field, refusal)
  })
}

// ## Names that are spelled at random, from the words that a reader would see

const readings: List<Text> = [
  "Zoe\u{308} Lee",
  "Zoe\u{308}Lee",
  "Zoe Lee",
  "Zoe L ee",
  "Zoe Lee Li",
]

const spaces: List<Text> = [
  " ",
  "\t",
  "\n",
  "\u{a0}",
  "\u{2003}",
  "\u{2009}",
  "\u{202f}",
  "\u{2800}",
  "\u{3000}",
]

const unseen: List<Text> = [
  "\u{1}",
  "\u{7f}",
  "\u{ad}",
  "\u{34f}",
  "\u{200b}",
  "\u{200d}",
  "\u{200e}",
  "\u{2060}",
  "\u{fe0f}",
  "\u{feff}",
  "\u{fff9}",
  "\u{e0041}",
]

fn spell(edit dice: random.Rng, reading: Str) -> Name {
  var name = ""
  for letter in " {reading} ".chars {
    if letter == ' ' {
      for _ in 0..=dice.below(2) { name.add(spaces[dice.below(spaces.size)]) }
    } else {
      name.push_char(letter)
    }

    if dice.below(3) == 0 { name.add(unseen[dice.below(unseen.size)]) }
  }

  name
}

test "a person or a post is refused a name just when it reads as another's" {
  var dice = random.new(each(0..8))
  play(() => {
    taken = readings[dice.below(readings.size)]
    expect invites("zoe", spell(edit dice, taken)) and adds_post(spell(edit dice, taken))
    expect invites("zoe", spell(edit dice, taken))
    for at, reading in readings {
      (name, is_free) = (spell(edit dice, reading), reading != taken)
      if dice.below(2) == 0 {
        expect invites("other{at}", name) == is_free and adds_post(name) == is_free
      } else {
        expect invites("other{at}", "Other {at}") and adds_post("Other {at}")
        expect renames("other{at}", name) == is_free
        expect updates_post("Other {at}", PostDetails { name }) == is_free
      }
    }
  })
}
