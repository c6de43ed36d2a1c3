// The posts that have to be staffed on each shift, and what they're worth.
import calls { Edit, Seen }
import fields
import server/backend { Staff, Tx, User }
import ../share/membership { Day }
import ../share/shift { Rate, Rates, day_in_words, rate_on }
import ./access
import ./naming
import ./state { Name, State }

pub data PostDetails { name: Name, is_retired: Bool = false }
pub data Post { key id: Text, details: PostDetails, rates: Rates }

pub PostDetails is fields.Fields
pub Post is fields.Fields

fn PostDetails.new(saved: state.Post) -> PostDetails {
  PostDetails { name: saved.name, is_retired: saved.is_retired }
}

export query list(user: User, db: State) -> List<Post> {
  _ = access.viewer(db, user)
  db.posts.all()
    .to_list()
    .map(((id, saved)) => Post { id, details: PostDetails(saved), rates: saved.rates })
}

export mutation add(_: Staff, edit db: State, edit tx: Tx, name: Name, rate: Rate) -> Text {
  id = tx.new_id()
  check_new_name(db, id, name)
  db.posts.insert(id, state.Post { name, rates: shift.always(rate) })
  id
}

export mutation update(
  _: Staff,
  edit db: State,
  edit tx: Tx,
  id: Text,
  change: Edit<PostDetails>,
) -> PostDetails {
  claim db.posts.row(id)?.rates == (old db).posts.row(id)?.rates

  saved = find(db, id)
  details = change.over(PostDetails(saved))
  if details.name != saved.name { check_new_name(db, id, details.name) }
  db.posts.put(id, state.Post { ..saved, name: details.name, is_retired: details.is_retired })
  if details.is_retired and not saved.is_retired and db.open_booking_at(id, tx.now) is some(it) {
    name = db.person(it.person_id).name
    fail calls.invalid(
      "{name} is booked as {saved.name} for the {it.slot.when()}. Hand in or cancel the post's due and coming bookings first."
    )
  }

  details
}

// The new rate replaces all of the post's rates from `first_day` on.
export mutation set_rate(
  _: Staff,
  edit db: State,
  id: Text,
  seen: Seen<Rates>,
  first_day: Day,
  rate: Rate,
) {
  claim if succeeds {
    db.posts.row(id) is some(post) and every day: Day {
      rate_on(post.rates, day) == if day < first_day { rate_on(seen.value, day) } else { rate }
    }
  }

  claim if succeeds {
    (old db).posts.row(id)?.rates == seen.value and every shift_id: Text {
      if db.shifts.row(shift_id) is some(it) and it.status is :accepted and it.slot.post_id == id {
        it.slot.day < first_day
      }
    }
  }

  claim identical(db, State { ..old db, posts: db.posts })
    and db.posts.differs_only_at((old db).posts, id)

  saved = find(db, id)
  seen.check_unchanged(saved.rates)
  if last_credited_day(db, id) is some(last) and last >= first_day {
    fail calls.invalid(
      "{saved.name} has an accepted shift on {day_in_words(last)}, so choose a later first day.",
      field: "first_day",
    )
  }

  db.posts.put(id, state.Post { ..saved, rates: shift.replace_from(saved.rates, first_day, rate) })
}

fn last_credited_day(db: State, id: Str) -> Day? {
  claim every shift_id: Text {
    if db.shifts.row(shift_id) is some(it) and it.status is :accepted and it.slot.post_id == id {
      result is some(last) and it.slot.day <= last
    }
  }

  accepted = db.shifts.all_by(it => it.accepted).values()
  accepted.filter(it => it.slot.post_id == id).map(it => it.slot.day).max()
}

pub fn find(db: State, id: Str) -> state.Post {
  db.posts.get(id) else fail calls.not_found("There's no such post.")
}

// Two posts with one name would let two people be credited for the same job.
fn check_new_name(db: State, id: Str, name: Str) {
  naming.check_is_readable(name)
  if naming.namesake(db.posts, id, name) is not none {
    fail calls.invalid("There's already a post with that name.", field: "name")
  }
}
