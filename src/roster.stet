// The collaboration's people, and the dates of their memberships.
import calls { Edit }
import fields
import time { Date }
import server/backend { Now, Staff, Tx, User }
import ../share/membership { Day, Membership, Memberships }
import ../share/shift { Slot }
import ./access
import ./access { Byline, Viewer }
import ./control_room
import ./naming
import ./state { database, Name, Person, Revision, State }

pub type MemberStatus = member | joining | left | undated

// A person, with the membership that says most about them today.
pub data RosterRow {
  key id: Text,
  name: Text,
  standing: MemberStatus,
  institute: Text = "",
  first_day: Date? = none,
  last_day: Date? = none,
}

pub RosterRow is fields.Fields

export query list(user: User, db: State, now: Now) -> List<RosterRow> {
  _ = access.viewer(db, user)
  today = control_room.today(now)
  db.people.all().map(row => roster_row(db, row.key(), row.value(), today))
}

fn roster_row(db: State, id: Str, person: Person, today: Date) -> RosterRow {
  (status, shown) = status_of(person.memberships, today)
    else return RosterRow { id, name: person.name, standing: :undated }

  RosterRow {
    id,
    name: person.name,
    standing: status,
    institute: db.institute(shown.institute_id).short_name,
    first_day: shown.first_day,
    last_day: shown.last_day,
  }
}

// Picks the current membership, or else the next one, or else the last.
fn status_of(memberships: [Membership], today: Date) -> (MemberStatus, Membership)? {
  if memberships.first_where(it => it.covers(today)) is some(current) { return (:member, current) }

  to_come = memberships.filter(it => it.first_day > today)
  if to_come.min_by(it => it.first_day) is some(next) { return (:joining, next) }
  (:left, try memberships.max_by(it => it.first_day))
}

pub data PersonDetails { name: Name, memberships: Memberships }
pub data RecordedDates { at: Moment, recorded_by: Byline, memberships: List<Membership> }

// An accepted shift, as anyone in the collaboration may see it. `shift_id` is there if the viewer
// may open it.
pub data Credited { slot: Slot, post: Text, institute: Text, points: Int, shift_id: Text? }

pub Credited is fields.Fields

// Both lists have the latest first.
pub data PersonPage {
  details: PersonDetails,
  versions: List<RecordedDates>,
  credited: List<Credited>,
}

export query person(user: User, id: Text) -> PersonPage {
  (db, accounts) = (database.state(), database.members())
  viewer = access.viewer(db, user)
  Person { name, memberships } = find(db, id)
  versions = db.revisions.all().under(id).reversed().values().map(revision => RecordedDates {
    at: revision.at,
    recorded_by: access.byline(db, accounts, viewer, revision.account_id),
    memberships: revision.memberships,
  })

  PersonPage {
    details: PersonDetails { name, memberships },
    versions,
    credited: credited_to(db, viewer, id),
  }
}

fn credited_to(db: State, viewer: Viewer, person_id: Str) -> List<Credited> {
  var credited = List<Credited>()
  for row in db.shifts.all_with_key(it => it.person, person_id) {
    shift = row.value()
    if shift.status is not :accepted { continue }
    credited.push(Credited {
      slot: shift.slot,
      post: db.post(shift.slot.post_id).name,
      institute: db.institute_name_for(shift),
      points: shift.points,
      shift_id: if viewer.may_act_for(person_id) { row.key() } else { none },
    })
  }

  credited.sorted_by(it => it.slot.key()).reversed()
}

export mutation add(
  _: Staff,
  edit db: State,
  edit tx: Tx,
  name: Name,
  institute_id: Text,
  first_day: Day,
) -> Text {
  id = tx.new_id()
  save(edit db, edit tx, id, Person { name, memberships: [Membership { institute_id, first_day }] })
  id
}

export mutation update(
  _: Staff,
  edit db: State,
  edit tx: Tx,
  id: Text,
  change: Edit<PersonDetails>,
) -> PersonDetails {
  saved = find(db, id)
  details = change.over(PersonDetails { name: saved.name, memberships: saved.memberships })
  save(edit db, edit tx, id, Person { name: details.name, memberships: details.memberships })
  details
}

pub fn find(db: State, id: Str) -> Person {
  db.people.get(id) else fail calls.not_found("That person isn't on the roster.")
}

// Someone who was listed twice would count twice toward their institute's share.
fn check_new_name(db: State, id: Str, name: Str) {
  naming.check_is_readable(name)
  if naming.namesake(db.people, id, name) is not none {
    fail calls.invalid(
      "{name} is already on the roster. If this is someone else, add an initial.",
      field: "name",
    )
  }
}

pub fn save(edit db: State, edit tx: Tx, id: Str, person: Person) {
  if db.people.get(id)?.name != person.name { check_new_name(db, id, person.name) }
  if not db.has_institutes(person.memberships) {
    fail calls.invalid("Choose one of the institutes.")
  }

  if db.people.get(id)?.memberships != person.memberships {
    revision = Revision { at: tx.now, account_id: tx.user_id, memberships: person.memberships }
    db.revisions.insert((id, tx.new_id()), revision)
  }

  db.people.put(id, person)
  var reasons = List<Text>()
  if db.stranded_shift(id) is some(shift) {
    reasons.push(
      "{person.name} is credited for the {shift.slot.when()}, which is outside these dates. Return that shift first."
    )
  }

  if db.stranded_booking(id) is some(booking) {
    reasons.push(
      "{person.name} is booked for the {booking.slot.when()}, which is outside these dates. Cancel that booking first."
    )
  }

  if not reasons.is_empty() { fail calls.invalid(reasons.join(" ")) }
}
