import calls { Edit }
import tasks
import unicode
import server/scenarios { TestClient }
import ../share/shift { Rate, always }
import ./account { signed_in }
import ./accounts { invited }
import ./cast { Cast }
import ./institutes { InstituteDetails, add_institute }
import ./main { play }
import ./posts { PostDetails, add_post }
import ./roster { PersonDetails, add_person }
import ./state { Institute, Person, Post, ShortName, State }

with scenarios

const unseen: List<Text> = ["\u{fffc}", "\u{2800}", "\u{fff9}", "\u{1d159}"]

test "an invisible character before or after a name doesn't make it a new one" {
  play(() => {
    Cast { admin, bern, trap, .. } = Cast()
    for it in unseen {
      for (before, after) in [(it[..], ""), ("", it[..])] {
        expect add_post(admin, "{before}Leader{after}", 10, 5) fails e
          and e.message == "There's already a post with that name."
        expect add_person(admin, "{before}Ann{after}", bern) fails e
          and e.message.contains("is already on the roster")
        expect add_institute(admin, "{before}Oslo{after}") fails e
          and e.message == "University of Oslo already has that short name."
        renaming =
          Edit.of(PostDetails { name: "Trap" }, PostDetails { name: "{before}Leader{after}" })
        expect admin.send(Server.posts.update(trap, renaming)) fails e
          and e.message == "There's already a post with that name."
      }
    }

    _ = (add_person(admin, "Änn", bern), add_person(admin, "Ann Lee", bern))
    expect add_person(admin, "Ann\u{2800}Lee", bern) fails e
      and e.message.contains("is already on the roster")
  })
}

test "an invisible character alone isn't a name" {
  play(() => {
    Cast { admin, bern, .. } = Cast()
    refusal = "Enter a name that has a letter or a digit."
    for it in unseen {
      expect add_post(admin, it, 10, 5) fails e and e.message == refusal
      expect add_person(admin, it, bern) fails e and e.message == refusal
      for details in [
        InstituteDetails { name: "University of Rome", short_name: it },
        InstituteDetails { name: it, short_name: "Rome" },
      ] {
        expect admin.send(Server.institutes.add(details)) fails e and e.message == refusal
      }
    }
  })
}

test "a name is compared only with the other rows of its own kind" {
  play(() => {
    Cast { admin, bern, leader, .. } = Cast()
    _ = (add_post(admin, "Ann", 10, 5), add_person(admin, "Oslo", bern))
    _ = add_institute(admin, "Leader")
    renaming = Edit.of(PostDetails { name: "Leader" }, PostDetails { name: "LEADER" })
    expect admin.send(Server.posts.update(leader, renaming)).name == "LEADER"

    expect add_post(admin, "Leader ★", 10, 5) fails e
      and e.message == "There's already a post with that name."
    _ = add_post(admin, "Lead er", 10, 5)
    expect add_person(admin, "bo", bern) fails e
      and e.message == "bo is already on the roster. If this is someone else, add an initial."
    expect add_institute(admin, "OSLO") fails e
      and e.message == "University of Oslo already has that short name."
  })
}

test "two coordinators add names that are alike at the same time, and exactly one is saved" {
  play(() => {
    coordinators = [signed_in("admin"), invited("cora", :coordinator).0]
    names = ["Leader", "Leader\u{fffc}"]
    simulate(only: [], () => {
      replies = tasks.map_index(2, i => {
        coordinators[i].post_call(Server.posts.add(names[i], Rate { points: 10, night_bonus: 5 }))
      })

      expect replies.map(reply => reply.status()).sorted() == [200, 400]
      expect coordinators[0].send(Server.posts.list()).size == 1
    })
  })
}

// ## Which characters count

// Whether the store would take a second institute, post or person under this name.
fn are_told_apart(name: ShortName, other: ShortName) -> List<Bool> {
  var db = State {}
  rates = always(Rate { points: 10, night_bonus: 5 })
  db.institutes.insert("first", Institute { name, short_name: name })
  db.posts.insert("first", Post { name, rates })
  db.people.insert("first", Person { name, memberships: [] })
  (institute, post, person) = (
    Institute { name: "Other", short_name: other },
    Post { name: other, rates },
    Person { name: other, memberships: [] },
  )
  [
    not db.institutes.has_conflict("second", institute)
      and has_clear_names(db, after => after.institutes.insert("second", institute)),
    not db.posts.has_conflict("second", post)
      and has_clear_names(db, after => after.posts.insert("second", post)),
    not db.people.has_conflict("second", person)
      and has_clear_names(db, after => after.people.insert("second", person)),
  ]
}

fn has_clear_names(before: State, make_edit: fn(edit State)) -> Bool {
  var after = copy before
  make_edit(edit after)
  state.new_names_are_clear(before, after)
}

fn characters_with(property: Str) -> List<Char> {
  ranges = unicode.property_ranges(property) else panic("no such property")
  var characters = List<Char>()
  for range in ranges.chunks(2) {
    for code in range[0]..=range[1] { characters.push(Char(u32(code))) }
  }

  characters
}

test "names aren't told apart by any kind of space, or by any character that isn't drawn" {
  for space in characters_with("White_Space") {
    for other in ["Zoë{space}Berg", "{space}Zoë {space}Berg{space}"] {
      expect are_told_apart("Zoë Berg", other) == [false, false, false]
    }
  }

  for blank in characters_with(each("Default_Ignorable_Code_Point", "Cc", "Cf", "So")) {
    for other in ["Zoe{blank}\u{308} Berg", "{blank} Zoë {blank} Berg{blank}", "Zoë{blank}Berg"] {
      expect are_told_apart("Zoë Berg", other) == [false, false, false]
    }
  }
}

test "names are told apart by letters, accents, digits, punctuation, signs and plain spaces" {
  other = each(
    "Zoe Berg",
    "ZoëBerg",
    "Zoë Berg 2",
    "Zoë B. Berg",
    "Zoë-Berg",
    "Berg Zoë",
    "Zoë Berg+",
    "Zoë Berg²",
    "Zoë Berg 李",
  )
  expect are_told_apart("Zoë Berg", other) == [true, true, true]
}

// ## Drawn names

// Each of these has characters that some font leaves blank, or gives no room at all.
table Kind   | property: Str {
  ignorable  | "Default_Ignorable_Code_Point"
  control    | "Cc"
  format     | "Cf"
  separator  | "Z"
  picture    | "So"
  private    | "Co"
  unassigned | "Cn"
}

// An unseen character goes between any two of a name's own, or takes the place of its space.
data Disguise { kind: Kind, number: u32, at: u8, takes_space: Bool }

fn Disguise.character(self) -> Char {
  ranges = unicode.property_ranges(@kind.property) else panic("no such property")
  first = Int(@number) % (ranges.size / 2) * 2
  code = ranges[first] + Int(@number) / ranges.size % (ranges[first + 1] - ranges[first] + 1)
  if code == 0x20 { '\u{200a}' } else { Char(u32(code)) }
}

// What a reader sees.
table Look | text: Str {
  nothing  | ""
  ann      | "Ann"
  accented | "A\u{308}nn"
  two      | "Ann Lee"
  numbered | "Ann 2"
}

fn disguised(look: Look, disguises: [Disguise]) -> Text {
  var characters = look.text.chars.list()
  for it in disguises[..min(disguises.size, 4)] {
    if it.takes_space and characters.find(' ') is some(space) {
      characters[space] = it.character()
    } else {
      characters.insert(Int(it.at) % (characters.size + 1), it.character())
    }
  }

  characters.map(it => "{it}").join("")
}

type Register = posts | people | short_names

fn Register.names(self, admin: TestClient) -> List<(Text, Text)> {
  match self {
    :posts => admin.send(Server.posts.list()).map(it => (it.id, it.details.name))
    :people => admin.send(Server.roster.list()).map(it => (it.id, it.name))
    :short_names =>
      admin.send(Server.institutes.list())[1..].map(it => (it.id, it.details.short_name))
  }
}

fn Register.add(self, admin: TestClient, name: Str, home: Str) {
  _ = match self {
    :posts => add_post(admin, name, 10, 5)
    :people => add_person(admin, name, home)
    :short_names => add_institute(admin, name)
  }
}

// Renames the row, or adds it if there's none.
fn Register.save(self, admin: TestClient, row: Int, name: Str, home: Str) {
  (id, was) = copy (@names(admin).get(row) else return @add(admin, name, home))
  match self {
    :posts => _ =
      admin.send(Server.posts.update(id, Edit.of(PostDetails { name: was }, PostDetails { name })))
    :people => {
      saved = admin.send(Server.roster.person(id)).details
      _ = admin.send(Server.roster.update(id, Edit.of(saved, PersonDetails { ..saved, name })))
    }
    :short_names => {
      saved = copy admin.send(Server.institutes.list())[row + 1].details
      renamed = InstituteDetails { ..saved, short_name: name }
      _ = admin.send(Server.institutes.update(id, Edit.of(saved, renamed)))
    }
  }
}

// It adds a row, or else renames one.
data Naming { look: Look, disguises: List<Disguise>, renames: u8? }

test "a name is saved just when a reader would see something, and no other row looks like that" (
  register: Register,
  namings: List<Naming>,
) {
  set_time_limit(2m)
  play(() => {
    admin = signed_in("admin")
    home = add_institute(admin, "Bern")
    var looks = List<Look>()
    for Naming { look, disguises, renames } in namings {
      name = disguised(look, disguises)
      if name.is_blank() { continue }  // A Name can't hold this, so no request can.
      row = if renames is some(n) and not looks.is_empty() {
        Int(n) % looks.size
      } else {
        looks.size
      }

      is_free = look is not :nothing and (looks.find(look) else row) == row
      if is_free {
        register.save(admin, row, name, home)
        if row < looks.size { looks[row] = look } else { looks.push(look) }
        expect register.names(admin)[row].1 == name
      } else {
        expect register.save(admin, row, name, home) fails e and e.kind is :invalid
      }

      expect register.names(admin).size == looks.size
    }
  })
}
