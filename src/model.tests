// Plays drawn histories on the server and on a slow, plain model, and compares their figures. The
// model is written from SPEC.md and NOTES.md, and mustn't call the code that it checks.
import calls { Seen }
import time { YearMonth }
import server/scenarios { TestClient, kill, move_clock, start }
import ../share/membership { Memberships, member_of }
import ../share/shift { Period, Points, Slot }
import ../share/tally { Tally }
import ./account { signed_in }
import ./bookings { book_run }
import ./cast { look_at, slot }
import ./institute_year
import ./institutes { add_institute }
import ./main { play }
import ./outlook
import ./posts { add_post, change_rate, retire }
import ./review
import ./roster { add_person, set_dates }
import ./rota
import ./schedule { seats_in }
import ./shift_rows { Version }
import ./shifts
import ./standings { Standings }
import ./state { Status }

with scenarios

// ## Histories
// There are few of each thing, so that steps often meet.

type Who = ann | bo | cy
type Home = bern | oslo | pisa
type Job = leader | operator

// These days are in order, and are at the edges of months, of a year and of a leap day.
table Edge       | date: Str    | eve: Str {
  new_years_eve  | "2023-12-31" | "2023-12-30"
  new_year       | "2024-01-01" | "2023-12-31"
  end_of_january | "2024-01-31" | "2024-01-30"
  february       | "2024-02-01" | "2024-01-31"
  mid_february   | "2024-02-15" | "2024-02-14"
  leap_day       | "2024-02-29" | "2024-02-28"
  march          | "2024-03-01" | "2024-02-29"
}

data Seat { day: Edge, period: Period, job: Job }

// `move` puts someone at an institute, or at none, from one edge until the eve of another. A number
// picks one of the shifts so far.
type Step =
  | hand_in(Who, Seat)
  | serve(Who, Seat)
  | accept(u8)
  | send_back(u8)
  | correct(u8, Seat)
  | withdraw(u8)
  | move(Who, Home?, Edge, Edge?)
  | set_rate(Job, Edge, Points, Points)
  | retire(Job, Bool)
  | restart

// A history with bookings has two parts: before any of the shifts starts, and after they've all
// ended. A number picks one of the bookings so far, and `cover` claims a post on its shift.
type PlanningStep =
  | book(Who, Seat)
  | book_near(u8, Who, Period, Job)
  | cancel(u8)
  | swap(u8, u8)
  | other(Step)

type LaterStep =
  | hand_in(u8)
  | cover(u8, Who, Job, is_accepted: Bool)
  | cancel(u8)
  | swap(u8, u8)
  | other(Step)

// ## The model

data Claim { who: Who, seat: Seat, status: Status = :waiting, points: Int = 0 }
data Booked { who: Who, seat: Seat, is_cancelled: Bool = false }

// `homes` says where each person is from each edge until the next, and `rates` what each job is
// worth. Nobody is a member before the first.
data Model {
  homes: List<List<Home?>> = [Home.bern, :oslo, :bern].map(it => List.filled(7, some(it))),
  rates: List<List<(Int, Int)>> = [(10, 5), (6, 3)].map(it => List.filled(7, it)),
  is_retired: List<Bool> = [false, false],
  claims: List<Claim> = [],
  bookings: List<Booked> = [],
  have_ended: Bool = true,
}

fn Model.home_on(self, who: Who, date: Str) -> Home? {
  @homes[Int(who)][Int(try Edge.all.last_where(it => it.date <= date))]
}

// Whether the rules let this person hold this seat, as the claim with this number.
fn Model.may_hold(self, number: Int, who: Who, seat: Seat) -> Bool {
  for i, other in @claims {
    if i == number { continue }
    is_same_shift = other.seat.day == seat.day and other.seat.period == seat.period
    if other.status is :accepted and other.seat == seat { return false }
    if other.status is :accepted | :waiting and other.who == who and is_same_shift { return false }
  }

  @home_on(who, seat.day.date) is not none
}

fn Model.worth(self, seat: Seat) -> Int {
  (points, bonus) = @rates[Int(seat.job)][Int(seat.day)]
  if seat.period is :night { points + bonus } else { points }
}

fn Model.booked(self) -> List<Booked> { @bookings.filter(it => not it.is_cancelled) }

fn Seat.is_same_shift(self, other: Seat) -> Bool { @day == other.day and @period == other.period }

fn Seat.is_followed_by(self, next: Seat) -> Bool {
  match @period {
    :day => next.day == @day and next.period is :evening
    :evening => next.day == @day and next.period is :night
    :night => next.day.eve == @day.date and next.period is :day
  }
}

fn Seat.is_near(self, other: Seat) -> Bool {
  @is_same_shift(other) or @is_followed_by(other) or other.is_followed_by(self)
}

fn Model.is_due(self, booking: Booked) -> Bool {
  @have_ended and not booking.is_cancelled and not @claims.any(it => {
    (it.status is :accepted and it.seat == booking.seat)
      or (it.status is not :withdrawn
        and it.who == booking.who
        and it.seat.is_same_shift(booking.seat))
  })
}

// The same model, with each booking accepted unless its post or its person is already credited.
fn Model.as_booked(self) -> Model {
  accepted = @claims.filter(it => it.status is :accepted)
  left = @booked().filter(booking => not accepted.any(it => {
    it.seat.is_same_shift(booking.seat)
      and (it.seat.job == booking.seat.job or it.who == booking.who)
  }))

  added =
    left.map(it => Claim { who: it.who, seat: it.seat, status: :accepted, points: @worth(it.seat) })
  Model { ..self, claims: accepted + added }
}

// Each of these returns whether the server should allow it.

fn Model.book(edit self, who: Who, seat: Seat) -> Bool {
  if @is_retired[Int(seat.job)] or @home_on(who, seat.day.date) is none { return false }
  for other in @booked() {
    if other.seat == seat or (other.who == who and other.seat.is_near(seat)) { return false }
  }

  @bookings.push(Booked { who, seat })
  true
}

fn Model.cancel(edit self, number: Int) -> Bool {
  not replace(edit @bookings[number].is_cancelled, true)
}

// Each person takes the other's seat, if they're then still members, and still get their rest.
fn Model.swap(edit self, number: Int, other_number: Int) -> Bool {
  (one, other) = (copy @bookings[number], copy @bookings[other_number])
  if one.who == other.who or one.is_cancelled or other.is_cancelled or @have_ended { return false }
  taken = [Booked { who: one.who, seat: other.seat }, Booked { who: other.who, seat: one.seat }]
  for Booked { who, seat, .. } in taken {
    kept = @booked().filter(it => it.who == who and it != one and it != other)
    if @home_on(who, seat.day.date) is none or kept.any(it => it.seat.is_near(seat)) {
      return false
    }
  }

  for i in [number, other_number] { @bookings[i].is_cancelled = true }
  @bookings.extend(taken)
  true
}

fn Model.retire(edit self, job: Job, is_retired: Bool) -> Bool {
  is_needed = @booked().any(it => it.seat.job == job and (not @have_ended or @is_due(it)))
  if is_retired and not @is_retired[Int(job)] and is_needed { return false }
  @is_retired[Int(job)] = is_retired
  true
}

fn Model.hand_in(edit self, who: Who, seat: Seat) -> Bool {
  if not @have_ended { return false }
  if @is_retired[Int(seat.job)] or not @may_hold(@claims.size, who, seat) { return false }
  @claims.push(Claim { who, seat })
  true
}

fn Model.accept(edit self, number: Int) -> Bool {
  Claim { who, seat, status, .. } = @claims[number]
  if status is not :waiting or not @may_hold(number, who, seat) { return false }
  @claims[number] = Claim { who, seat, status: :accepted, points: @worth(seat) }
  true
}

fn Model.send_back(edit self, number: Int) -> Bool {
  Claim { who, seat, status, .. } = @claims[number]
  if status is :returned | :withdrawn { return false }
  @claims[number] = Claim { who, seat, status: :returned }
  true
}

fn Model.correct(edit self, number: Int, seat: Seat) -> Bool {
  Claim { who, status, .. } = @claims[number]
  if status is :accepted | :withdrawn or not @may_hold(number, who, seat) { return false }
  if @is_retired[Int(seat.job)] and seat != @claims[number].seat { return false }
  @claims[number] = Claim { who, seat }
  true
}

fn Model.withdraw(edit self, number: Int) -> Bool {
  if @claims[number].status is :accepted | :withdrawn { return false }
  @claims[number].status = :withdrawn
  true
}

fn Model.set_homes(edit self, who: Who, homes: List<Home?>) -> Bool {
  credited = @claims.filter(it => it.who == who and it.status is :accepted)
  if credited.any(it => homes[Int(it.seat.day)] is none) { return false }
  if @booked().any(it => it.who == who and homes[Int(it.seat.day)] is none) { return false }
  @homes[Int(who)] = homes
  true
}

fn Model.set_rate(edit self, job: Job, from: Edge, points: Int, bonus: Int) -> Bool {
  credited = @claims.filter(it => it.seat.job == job and it.status is :accepted)
  if credited.any(it => it.seat.day.date >= from.date) { return false }
  @rates[Int(job)][Int(from)..].fill((points, bonus))
  true
}

// A month is written as "2024-02".
fn dates_in(month: Str) -> List<Text> {
  length = match month[5..] {
    "02" => if month == "2024-02" { 29 } else { 28 }
    "04" | "06" | "09" | "11" => 30
    else => 31
  }

  List.filled_by(length, i => "{month}-{(i + 1).zero_pad(2)}")
}

fn Model.days(self, who: Who, home: Home, month: Str) -> Int {
  dates_in(month).count(date => @home_on(who, date) == home)
}

// `time` is a month or a year.
fn Model.claims_in(self, time: Str, status: Status) -> List<Claim> {
  @claims.filter(it => it.status == status and it.seat.day.date.starts_with(time))
}

fn Model.credited(self, home: Home, time: Str) -> List<Claim> {
  @claims_in(time, :accepted).filter(it => @home_on(it.who, it.seat.day.date) == home)
}

// Takes a year's first months, and returns a tally for each Home in each. Each point is owed by
// whoever is then furthest below their part, or in a tie has been above it in fewer earlier months.
fn Model.tallies(self, months: [Text]) -> List<List<Tally>> {
  var by_month = List<List<Tally>>(), times_above = [0, 0, 0]
  for month in months {
    var tallies = Home.all.map(home => Tally {
      days: Who.all.sum(who => @days(who, home, month)),
      earned: @credited(home, month).sum(it => it.points),
    })

    (points, days) = (tallies.sum(it => it.earned), tallies.sum(it => it.days))
    for _ in 0..points {
      excess = tallies.map(it => it.share * days - points * it.days)
      tallies[List.filled_by(3, i => (excess[i], times_above[i], i)).sorted()[0].2].share += 1
    }

    for i, it in tallies { times_above[i] += Int(it.share * days > points * it.days) }
    by_month.push(tallies)
  }

  by_month
}

// ## The server

// The lists have ids, by the model's numbers.
data Office {
  admin: TestClient,
  homes: List<Text>,
  jobs: List<Text>,
  people: List<Text>,
  shifts: List<Text> = [],
  bookings: List<Text> = [],
}

fn Office.new() -> Office {
  admin = signed_in("admin")
  homes = Home.all.map(home => add_institute(admin, home.name))
  jobs = [add_post(admin, "Leader", 10, 5), add_post(admin, "Operator", 6, 3)]
  people = Who.all.map(who => add_person(admin, who.name, homes[Int(who) % 2], "2023-12-31"))
  Office { admin, homes, jobs, people }
}

fn Office.slot(self, seat: Seat) -> Slot { slot(seat.day.date, seat.period, @jobs[Int(seat.job)]) }

fn Office.seen(self, number: Int) -> Seen<Version> {
  Seen.of(@admin.send(Server.shifts.one(@shifts[number])).row.version)
}

fn Office.note_newest_shift(edit self) {
  ids = @admin.send(Server.review.queue()).map(row => row.version.id)
  @shifts.push(ids.max() else panic("it's waiting"))
}

fn Office.note_newest_booking(edit self, who: Who) {
  ids = @admin.send(Server.bookings.open(@people[Int(who)])).map(row => row.id)
  @bookings.push(ids.max() else panic("it's coming"))
}

// Has one membership for each unbroken stay, and lists the latest first.
fn Office.memberships(self, homes: [Home?]) -> Memberships {
  var stays = List<membership.Membership>()
  for i in reverse 0..homes.size {
    home = homes[i] else continue
    if i > 0 and homes[i - 1] == home { continue }
    next = Edge.all[i..].first_where(it => homes[Int(it)] != home)
    stays.push(member_of(@homes[Int(home)], Edge.all[i].date, next?.eve else ""))
  }

  stays
}

// A refusal has to be a mutation's own, and not a broken rule or a panic.
fn is_allowed(call: fn() fails calls.CallError) -> Bool {
  call() catch refusal {
    expect refusal.kind is :invalid
    return false
  }

  true
}

// Takes the step on both, and expects both to allow it or both to refuse.
fn take_step(edit office: Office, edit model: Model, step: Step) {
  (admin, count) = (copy office.admin, model.claims.size)
  match step {
    :hand_in(who, seat) | :serve(who, seat) => {
      handing_in = Server.shifts.hand_in(office.slot(seat), none, "", office.people[Int(who)])
      expect is_allowed(() => admin.send(handing_in)) == model.hand_in(who, seat)
      if model.claims.size == count { return }
      office.note_newest_shift()
      if step is :serve(..) { take_step(edit office, edit model, :accept(u8(count))) }
    }
    :accept(_) | :send_back(_) | :correct(..) | :withdraw(_) if count == 0 => {}
    :accept(n) => {
      accepting = Server.review.accept(look_at(admin, office.seen(n % count)))
      expect is_allowed(() => admin.send(accepting)) == model.accept(n % count)
    }
    :send_back(n) => {
      returning = Server.review.send_back(office.seen(n % count), "No.")
      expect is_allowed(() => admin.send(returning)) == model.send_back(n % count)
    }
    :correct(n, seat) => {
      correcting = Server.shifts.correct(office.seen(n % count), office.slot(seat))
      expect is_allowed(() => admin.send(correcting)) == model.correct(n % count, seat)
    }
    :withdraw(n) => {
      withdrawing = Server.shifts.withdraw(office.seen(n % count))
      expect is_allowed(() => admin.send(withdrawing)) == model.withdraw(n % count)
    }
    :move(who, home, from, until) => {
      (first, past_last) = (Int(from), if until is some(edge) { Int(edge) } else { Edge.all.size })
      var homes = copy model.homes[Int(who)]
      homes[min(first, past_last)..max(first, past_last)].fill(home)
      (id, dates) = (office.people[Int(who)], office.memberships(homes))
      expect is_allowed(() => set_dates(admin, id, dates)) == model.set_homes(who, homes)
    }
    :set_rate(job, from, points, bonus) => {
      expect is_allowed(() => change_rate(admin, office.jobs[Int(job)], from.date, points, bonus))
        == model.set_rate(job, from, points, bonus)
    }
    :retire(job, is_retired) => {
      expect is_allowed(() => retire(admin, office.jobs[Int(job)], is_retired: is_retired))
        == model.retire(job, is_retired)
    }
    :restart => {
      kill()
      start([])
    }
  }
}

fn take_planning_step(edit office: Office, edit model: Model, step: PlanningStep) {
  (admin, count) = (copy office.admin, model.bookings.size)
  match step {
    :book(who, seat) => {
      person_id = copy office.people[Int(who)]
      expect is_allowed(() => book_run(admin, office.slot(seat), person_id: person_id))
        == model.book(who, seat)
      if model.bookings.size > count { office.note_newest_booking(who) }
    }
    :book_near(..) | :cancel(_) | :swap(..) if count == 0 => {}
    :book_near(n, who, period, job) => {
      near = Seat { day: model.bookings[n % count].seat.day, period, job }
      take_planning_step(edit office, edit model, :book(who, near))
    }
    :cancel(n) => {
      cancelling = Server.bookings.cancel([office.bookings[n % count]])
      expect is_allowed(() => admin.send(cancelling)) == model.cancel(n % count)
    }
    :swap(n, m) => {
      swapping = Server.bookings.swap(office.bookings[n % count], office.bookings[m % count])
      expect is_allowed(() => { _ = admin.send(swapping) }) == model.swap(n % count, m % count)
      for booking in model.bookings[count..] { office.note_newest_booking(booking.who) }
    }
    :other(other) => take_step(edit office, edit model, other)
  }
}

fn take_later_step(edit office: Office, edit model: Model, step: LaterStep) {
  (admin, count) = (copy office.admin, model.bookings.size)
  match step {
    :hand_in(_) | :cover(..) if count == 0 => {}
    :hand_in(n) => {
      booking = copy model.bookings[n % count]
      is_handed_in = model.is_due(booking) and model.hand_in(booking.who, booking.seat)
      handing_in = Server.bookings.hand_in([office.bookings[n % count]])
      expect is_allowed(() => admin.send(handing_in)) == is_handed_in
      if is_handed_in { office.note_newest_shift() }
    }
    :cover(n, who, job, is_accepted) => {
      seat = Seat { ..model.bookings[n % count].seat, job }
      take_step(
        edit office,
        edit model,
        if is_accepted { :serve(who, seat) } else { :hand_in(who, seat) },
      )
    }
    :cancel(n) => take_planning_step(edit office, edit model, :cancel(n))
    :swap(n, m) => take_planning_step(edit office, edit model, :swap(n, m))
    :other(other) => take_step(edit office, edit model, other)
  }
}

// ## Comparing them

// `so_far` has the year's months from January, and `time` picks those that are shown.
fn expect_standings(model: Model, time: Str, so_far: [Text], shown: Standings) {
  months = so_far.filter(month => month.starts_with(time))
  by_month = model.tallies(so_far)[so_far.size - months.size..].list()
  var rows = List<(Int, Text, Tally, List<Tally>)>()
  for home in Home.all {
    tallies = by_month.map(it => it[Int(home)])
    (days, share) = (tallies.sum(it => it.days), tallies.sum(it => it.share))
    earned = model.credited(home, time).sum(it => it.points)
    if days > 0 {
      rows.push((earned - share, home.name, Tally { days, earned, share }, tallies))
    }
  }

  expect shown.months.map(month => "{month}") == months
  expect shown.rows.map(it => (it.balance, it.short_name, it.total, it.months))
    == rows.sorted_by(row => -row.0)
  expect shown.shift_count == model.claims_in(time, :accepted).size
  expect shown.waiting == model.claims_in(time, :waiting).size
}

fn expect_institute(office: Office, model: Model, home: Home, year: time.Year, months: [Text]) {
  people = Who.all.map(who => {
    served = model.credited(home, "{year}").filter(it => it.who == who)
    (days, nights) = (
      months.sum(month => model.days(who, home, month)),
      served.count(it => it.seat.period is :night),
    )
    (Text(who.name), days, served.size, nights, served.sum(it => it.points))
  })

  shown = office.admin.send(Server.institute_year.get(office.homes[Int(home)], year))
  expect shown.months == model.tallies(months).map(it => it[Int(home)])
  expect shown.people.map(it => (it.name, it.days, it.shifts, it.nights, it.points))
    == people.filter(person => person.1 > 0)
}

fn expect_person(office: Office, model: Model, who: Who) {
  served = model.claims.filter(it => it.who == who and it.status is :accepted).map(it => {
    home = model.home_on(who, it.seat.day.date) else panic("they were a member")
    (office.slot(it.seat).key(), Text(home.name), it.points)
  })

  shown = office.admin.send(Server.roster.person(office.people[Int(who)])).credited
  expect shown.map(it => (it.slot.key(), it.institute, it.points)) == served.sorted().reversed()
}

fn expect_rota(office: Office, model: Model, month: YearMonth) {
  claims = model.claims_in("{month}", :accepted) + model.claims_in("{month}", :waiting)
  claimed = claims.map(it => {
    home = model.home_on(it.who, it.seat.day.date)?.name else ""
    (office.slot(it.seat).key(), Text(it.who.name), Text(home), it.status is :accepted)
  })

  seats = office.admin.send(Server.rota.of_month(month)).flat_map(row => row.seats)
  shown = seats.flat_map(seat => {
    seat.claimants.map(it => (seat.slot.key(), it.name, it.institute, it.is_accepted))
  })

  expect shown.sorted() == claimed.sorted()
  listed =
    Job.all.count(job => not model.is_retired[Int(job)] or claims.any(it => it.seat.job == job))
  expect seats.size == dates_in("{month}").size * Period.all.size * listed
  for job in Job.all {
    for seat in seats.filter(it => it.slot.post_id == office.jobs[Int(job)]) {
      expect seat.may_hand_in
        != (model.is_retired[Int(job)] or seat.claimants.any(it => it.is_accepted))
    }
  }
}

// A scene starts on 2027-03-01, so three months of that year have begun.
fn expect_same_figures(office: Office, model: Model) {
  for (year, count) in [(2023, 12), (2024, 12), (2027, 3)] {
    months = List.filled_by(count, i => "{year}-{(i + 1).zero_pad(2)}")
    expect_standings(model, "{year}", months, office.admin.send(Server.standings.of_year(year)))
    for home in Home.all { expect_institute(office, model, home, year, months) }
  }

  february = office.admin.send(Server.standings.of_month(YearMonth { year: 2024, month: 2 }))
  expect_standings(model, "2024-02", ["2024-01", "2024-02"], february)
  expect_rota(office, model, february.months[0])
  for who in Who.all { expect_person(office, model, who) }
}

fn expect_outlook(office: Office, model: Model, year: time.Year) {
  by_month = model.as_booked().tallies(List.filled_by(12, i => "{year}-{(i + 1).zero_pad(2)}"))
  var rows = List<(Int, Text, Int, Int, Int)>()
  for home in Home.all {
    tallies = by_month.map(it => it[Int(home)])
    (points, share) = (tallies.sum(it => it.earned), tallies.sum(it => it.share))
    earned = model.credited(home, "{year}").sum(it => it.points)
    if tallies.any(it => it.days > 0) {
      rows.push((points - share, home.name, earned, points - earned, share))
    }
  }

  shown = office.admin.send(Server.outlook.of_year(year))
  expect shown.map(
    it => (it.balance, it.short_name, it.total.earned, it.total.booked, it.total.share)
  ) == rows.sorted_by(row => -row.0)
}

fn expect_same_bookings(office: Office, model: Model) {
  for year in [2023, 2024] { expect_outlook(office, model, year) }

  booked = model.booked().map(it => {
    home = model.home_on(it.who, it.seat.day.date) else panic("they're a member")
    (office.slot(it.seat).key(), Text(it.who.name), Text(home.name), model.worth(it.seat))
  })

  seats = ["2023-12", "2024-01", "2024-02", "2024-03"].flat_map(it => seats_in(office.admin, it))
  shown = seats.filter_map(
    seat => seat.holder.map(it => (seat.slot.key(), it.name, it.institute, seat.points))
  )
  expect shown == booked.sorted()

  due = model.bookings.filter(it => model.is_due(it)).map(it => office.slot(it.seat).key())
  expect office.admin.send(Server.bookings.all_due()).map(it => it.slot.key()) == due.sorted()
}

fn play_with_bookings(planning: [PlanningStep], later: [LaterStep]) {
  play(() => {
    to_2023 = 24h * -1_200
    move_clock(to_2023)
    var office = Office(), model = Model { have_ended: false }
    for step in planning { take_planning_step(edit office, edit model, step) }
    expect_same_bookings(office, model)

    move_clock(to_2023 * -1)
    (office.admin, model.have_ended) = (signed_in("admin"), true)
    for i, step in later {
      take_later_step(edit office, edit model, step)
      if i % 4 == 3 { expect_same_bookings(office, model) }
    }

    expect_same_bookings(office, model)
    expect_same_figures(office, model)
  })
}

fn play_history(steps: [Step]) {
  play(() => {
    var office = Office(), model = Model {}
    for i, step in steps {
      take_step(edit office, edit model, step)
      if i % 8 == 7 { expect_same_figures(office, model) }
    }

    expect_same_figures(office, model)
  })
}

// An array keeps every history long enough for its steps to meet.
test "the standings agree with a plain model after any history" (steps: [Step; 32]) {
  set_time_limit(5m)
  play_history(steps)
}

test "the standings agree with the model through a dispute, a gap and a move on a leap day" {
  (leap_night, new_years_night) = (
    Seat { day: :leap_day, period: :night, job: :leader },
    Seat { day: :new_years_eve, period: :night, job: :operator },
  )
  play_history([
    :hand_in(:bo, leap_night),
    :serve(:ann, leap_night),
    :accept(0),
    :serve(:cy, new_years_night),
    :move(:ann, :pisa, :leap_day, none),
    :move(:ann, none, :february, :march),
    :move(:ann, none, :february, :leap_day),
    :set_rate(:leader, :leap_day, 100, 1),
    :set_rate(:leader, :march, 50, 2),
    :send_back(1),
    :accept(0),
    :correct(1, leap_night),
    :correct(1, Seat { ..leap_night, day: :march }),
    :restart,
    :accept(1),
  ])
}

test "the standings agree with the model when a move makes a tie, and a return changes its turn" {
  play_history([
    :move(:cy, :pisa, :new_years_eve, none),
    :serve(:ann, Seat { day: :new_years_eve, period: :day, job: :leader }),
    :serve(:ann, Seat { day: :new_year, period: :day, job: :leader }),
    :serve(:bo, Seat { day: :february, period: :day, job: :leader }),
    :serve(:cy, Seat { day: :march, period: :day, job: :leader }),
    :send_back(1),
    :correct(1, Seat { day: :end_of_january, period: :evening, job: :leader }),
    :accept(1),
    :send_back(1),
  ])
}

test "bookings, what's due and the outlook agree with the model after any history" (
  planning: [PlanningStep; 25],
  later: [LaterStep; 20],
) {
  set_time_limit(5m)
  play_with_bookings(planning, later)
}

test "they agree through rest over a new year, a swap of posts, and a post that's retired" {
  (last_night, first_day) = (
    Seat { day: :new_years_eve, period: :night, job: :leader },
    Seat { day: :new_year, period: :day, job: :operator },
  )
  play_with_bookings(
    [
      :book(:ann, last_night),
      :book(:ann, first_day),
      :book(:bo, first_day),
      :book_near(0, :cy, :night, :operator),
      :other(:move(:bo, none, :new_year, none)),
      :other(:move(:bo, :pisa, :new_year, none)),
      :other(:retire(:operator, true)),
    ],
    [
      :cover(0, :ann, :operator, is_accepted: true),
      :hand_in(2),
      :hand_in(1),
      :other(:retire(:operator, true)),
      :other(:send_back(0)),
      :other(:withdraw(1)),
      :hand_in(1),
      :other(:retire(:operator, true)),
    ],
  )
}

// Few of a drawn history's swaps are allowed, so these begin by booking each person twice.
test "they agree through any run of swaps" (seats: [Seat; 6], pairs: [(u8, u8); 12]) {
  set_time_limit(5m)
  var planning = List<PlanningStep>()
  for i, seat in seats { planning.push(:book(Who.all[i % 3], seat)) }
  for (n, m) in pairs { planning.push(:swap(n, m)) }
  play_with_bookings(planning, pairs[..4].map(((n, _)) => LaterStep.hand_in(n)))
}
