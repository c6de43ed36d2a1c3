// What the server saves, and how it's looked up. Rows are held in memory, and each change is synced
// to a log on disk before the reply is sent. rules.stet has the rules that every change has to
// follow, and booking_times.stet says when a booking is due, or can be made or cancelled.
part booking_rules
part booking_times
part history_rules
part proofs/changes
part rules

import time { Date }
import server/members
import server/private_rows
import server/private_rows { Private }
import server/saved_state
import server/store
import ../share/membership { Membership, Memberships }
import ../share/shift { Rate, Rates, Slot, SlotKey, always, rate_on }
import ./control_room
import ./naming
import ./naming { Named, NamedRows }
import ./roles { Role }

// A form shows the message that follows each `where`.
pub type Name = Text
  where not it.is_blank() and it.char_count() <= 100, "Enter a name of up to 100 characters."

pub type ShortName = Text
  where not it.is_blank() and it.char_count() <= 16, "Enter a short name of up to 16 characters."

// ## Institutes

pub data Institute { name: Name, short_name: ShortName }

pub Institute is Named {
  fn unique_name(self) -> Str { @short_name }
}

// ## Posts

pub data Post { name: Name, rates: Rates, is_retired: Bool = false }

pub Post is Named {
  fn unique_name(self) -> Str { @name }
}

pub Post is store.Row {
  version = 2

  fn upgrade(take old: PostV1) -> Post {
    Post { name: old.name, rates: always(old.rate), is_retired: old.is_retired }
  }
}

// A post as it was saved before rates had first days.
data PostV1 { name: Name, rate: Rate, is_retired: Bool = false }

pub PostV1 is store.Row

// ## The roster

// A member of the collaboration, who needn't have an account.
pub data Person { name: Name, memberships: Memberships }

pub Person is Named {
  fn unique_name(self) -> Str { @name }
}

// A person's dates as a coordinator saved them. Since dates decide shares, every version is kept.
pub data Revision { at: Moment, account_id: Text, memberships: Memberships }

// Says who on the roster an account belongs to.
pub data Match { person_id: Text }

pub data MatchIndexes { person: store.Index<Text> }

pub MatchIndexes is store.Indexes<Text, Match> {
  fn add_keys(edit self, _account_id: Text, row: Match) { @person.add_unique(row.person_id) }
}

pub fn State.person_id_of(self, account_id: Str) -> Text? {
  claim result == @matches.row(account_id)?.person_id

  @matches.get(account_id)?.person_id
}

pub fn State.has_institutes(self, memberships: [Membership]) -> Bool {
  memberships.all(it => @institutes.has(it.institute_id))
}

// ## Shifts

pub type Status = waiting | accepted | returned | withdrawn

// Someone's claim to have served a shift. It doesn't name an institute, since the credit always
// follows the roster.
pub data Shift { person_id: Text, slot: Slot, status: Status, points: Int = 0 }
  where if status is :accepted { points > 0 } else { points == 0 }

pub fn Shift.is_standing(self) -> Bool { @status is :waiting | :accepted }

// The same for all of one person's claims on one shift, whatever the post.
pub fn Shift.duty_key(self) -> (Date, Int, Text) { (@slot.day, Int(@slot.period), @person_id) }

pub data ShiftIndexes {
  person: store.Index<Text>,
  month: store.Index<(Int, Int, Int)>,  // by year, month and status
  duty: store.Index<(Date, Int, Text)>,
  returned: store.Index<(Date, Int, Text)>,  // by the same key as `duty`
  waiting: store.Index<SlotKey>,
  accepted: store.Index<SlotKey>,
}

pub ShiftIndexes is store.Indexes<Text, Shift> {
  fn add_keys(edit self, _id: Text, shift: Shift) {
    @person.add(shift.person_id)
    @month.add((shift.slot.day.year, shift.slot.day.month, Int(shift.status)))
    if shift.status is :waiting { @waiting.add(shift.slot.key()) }
    if shift.status is :returned { @returned.add(shift.duty_key()) }

    // The store refuses any change that would give a unique key to a second row. So two people are
    // never credited for one post on one shift, and nobody has two claims on one shift.
    if shift.status is :accepted { @accepted.add_unique(shift.slot.key()) }
    if shift.is_standing() { @duty.add_unique(shift.duty_key()) }
  }
}

pub type Action = handed_in | corrected | accepted | returned | withdrawn
pub type Remark = Text where it.char_count() <= 500, "Keep it to 500 characters."

// One step in a shift's history, with the slot as it was then.
pub data Event { at: Moment, account_id: Text, action: Action, slot: Slot, remark: Remark }

pub fn State.worth_of(self, slot: Slot) -> Int {
  rate_on(@post(slot.post_id).rates, slot.day).for_period(slot.period)
}

pub fn State.was_member(self, person_id: Str, day: Date) -> Bool {
  // A rule and a mutation both call this, so only this claim would notice a mistake in it.
  claim result
    == (@people.row(person_id) is some(person)
      and any it in person.memberships { it.includes(day.year, day.month, day.day) })

  @people.get(person_id) is some(person)
    and membership.institute_on(person.memberships, day) is not none
}

// Returns the short name of the institute that the person belonged to on the shift's date, or "".
pub fn State.institute_name_for(self, shift: Shift) -> Text {
  id = membership.institute_on(@person(shift.person_id).memberships, shift.slot.day) else return ""
  @institute(id).short_name
}

// Finds a shift that's credited to this person, on a day when they belonged to no institute.
pub fn State.stranded_shift(self, person_id: Str) -> Shift? {
  // A rule and a mutation both call this, so only this claim would notice a mistake in it.
  claim if result is none {
    every id: Text {
      if @shifts.row(id) is some(it) and it.person_id == person_id and it.status is :accepted {
        @was_member(person_id, it.slot.day)
      }
    }
  }

  served = @shifts.all_with_key(it => it.person, person_id).values()
  served.first_where(it => it.status is :accepted and not @was_member(person_id, it.slot.day))
}

// ## Bookings

pub data Stamp { at: Moment, account_id: Text }

// Someone's plan to serve a shift, which earns nothing. One that's cancelled stays on record. If it
// came from a swap, `in_place_of` is the id of the booking that its person gave up.
pub data Booking {
  person_id: Text,
  slot: Slot,
  made: Stamp,
  cancelled: Stamp? = none,
  in_place_of: Text? = none,
}

// The shift that it would be handed in as.
pub fn Booking.as_shift(self) -> Shift {
  Shift { person_id: @person_id, slot: @slot, status: :waiting }
}

pub fn Booking.has_ended(self, now: Moment) -> Bool {
  control_room.has_ended(@slot.day, @slot.period, now)
}

// How many of a day's changes it has taken.
pub fn Booking.changes(self) -> Int {
  if @cancelled is none { 1 } else { 2 }
}

// Only the first two of these have the bookings that are cancelled.
pub data BookingIndexes {
  record: store.Index<(Text, Date, Int)>,  // by person and shift
  in_place_of: store.Index<Text>,
  person: store.Index<Text>,
  month: store.Index<(Int, Int)>,
  seat: store.Index<SlotKey>,

  // By person and shift number: the shift that they serve, and the next, in which they rest.
  busy: store.Index<(Text, Int)>,
}

pub BookingIndexes is store.Indexes<Text, Booking> {
  fn add_keys(edit self, _id: Text, booking: Booking) {
    Booking { person_id, slot, cancelled, .. } = booking
    @record.add((person_id, slot.day, Int(slot.period)))
    if booking.in_place_of is some(old_id) { @in_place_of.add_unique(old_id) }
    if cancelled is not none { return }
    @person.add(person_id)
    @month.add((slot.day.year, slot.day.month))

    // So a post on a shift takes one booking, and nobody has two on one shift or on two in a row.
    @seat.add_unique(slot.key())
    @busy.add_unique((person_id, slot.shift_number()))
    @busy.add_unique((person_id, slot.shift_number() + 1))
  }
}

// Finds this person's earliest booking on a day when they belong to no institute.
pub fn State.stranded_booking(self, person_id: Str) -> Booking? {
  // A rule and a mutation both call this, so only this claim would notice a mistake in it.
  claim every id: Text {
    if @bookings.row(id) is some(it) and it.person_id == person_id and it.cancelled is none {
      @was_member(person_id, it.slot.day)
        or (result is some(first) and first.slot.day <= it.slot.day)
    }
  }

  booked = @bookings.all_with_key(it => it.person, person_id).values()
  booked.filter(it => not @was_member(person_id, it.slot.day)).min_by(it => it.slot.shift_number())
}

// ## The daily limit

pub const max_changes_per_day = 500

// How many changes this account made to shifts and bookings on this day, while it was a
// researcher's.
pub fn State.changes_by(self, account_id: Str, day: Date) -> Int {
  claim result == (@change_counts.row((account_id, day)) else 0)

  @change_counts.get((account_id, day)) else 0
}

// ## The store

// A table's key is its row's id, unless a comment says otherwise. Ids sort by age.
pub type State {
  pub names: store.Table<Text, Name> = store.Table(),  // by account id
  pub institutes: NamedRows<Institute> = store.Table(),
  pub posts: NamedRows<Post> = store.Table(),
  pub people: NamedRows<Person> = store.Table(),
  pub revisions: store.Table<(Text, Text), Revision> = store.Table(),  // by person and id
  pub shifts: store.Table<Text, Shift, store.InMemory, ShiftIndexes> = store.Table(),
  pub bookings: store.Table<Text, Booking, store.InMemory, BookingIndexes> = store.Table(),

  // By shift and id. Each is private to the person who served the shift.
  pub events: store.Table<(Text, Text), Private<Event>> = store.Table(),

  // By account and the control room's date.
  pub change_counts: store.Table<(Text, Date), Int> = store.Table(),

  // By account.
  pub matches: store.Table<Text, Match, store.InMemory, MatchIndexes> = store.Table(),
}

pub State is store.Tables

// These follow an id that's in a saved row, which the rules keep from dangling.
pub fn State.institute(self, id: Str) -> Institute {
  @institutes.get(id) else panic("no such institute")
}

pub fn State.person(self, id: Str) -> Person { @people.get(id) else panic("no such person") }

pub fn State.post(self, id: Str) -> Post { @posts.get(id) else panic("no such post") }
pub fn State.shift(self, id: Str) -> Shift { @shifts.get(id) else panic("no such shift") }

pub const database = saved_state.Database<State>.new()

// Users sign in with an email address that they've shown is theirs. Their session is in a cookie.
pub const store_options: saved_state.Options = saved_state.Options {
  members: members.Options {
    token_transport: :cookie,
    names: :confirmed_emails,
    top_role: Role.admin.rank(),  // so that an admin who leaves can be removed by another
  },
}
