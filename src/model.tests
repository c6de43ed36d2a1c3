// Plays drawn histories on the server and on a slow, plain model, and compares their figures. The
// model is written from SPEC.md and NOTES.md, and mustn't call the code that it checks.
import calls { Seen }
import time { YearMonth }
import server/scenarios { TestClient, kill, start }
import ../share/membership { Memberships, member_of }
import ../share/shift { Period, Points, Slot }
import ../share/tally { Tally }
import ./account { signed_in }
import ./cast { look_at, slot }
import ./institute_year
import ./institutes { add_institute }
import ./main { play }
import ./posts { add_post, change_rate, retire }
import ./review
import ./roster { add_person, set_dates }
import ./rota
import ./shift_rows { Version }
import ./shifts
import ./standings { Standings }
import ./state { Status }

with scenarios

// ## Histories
// There are few of each thing, so that steps often meet.

type Who = ann | bo | cy
type Home = bern | oslo | pisa
type Job = leader | operator

// These days are in order, and are at the edges of months, of a year and of a leap day.
table Edge       | date: Str    | eve: Str {
  new_years_eve  | "2023-12-31" | "2023-12-30"
  new_year       | "2024-01-01" | "2023-12-31"
  end_of_january | "2024-01-31" | "2024-01-30"
  february       | "2024-02-01" | "2024-01-31"
  mid_february   | "2024-02-15" | "2024-02-14"
  leap_day       | "2024-02-29" | "2024-02-28"
  march          | "2024-03-01" | "2024-02-29"
}

data Seat { day: Edge, period: Period, job: Job }

// `move` puts someone at an institute, or at none, from one edge until the eve of another. A number
// picks one of the shifts so far.
type Step =
  | hand_in(Who, Seat)
  | serve(Who, Seat)
  | accept(u8)
  | send_back(u8)
  | correct(u8, Seat)
  | withdraw(u8)
  | move(Who, Home?, Edge, Edge?)
  | set_rate(Job, Edge, Points, Points)
  | retire(Job, Bool)
  | restart

// ## The model

data Claim { who: Who, seat: Seat, status: Status = :waiting, points: Int = 0 }

// `homes` says where each person is from each edge until the next, and `rates` what each job is
// worth. Nobody is a member before the first.
data Model {
  homes: List<List<Home?>> = [Home.bern, :oslo, :bern].map(it => List.filled(7, some(it))),
  rates: List<List<(Int, Int)>> = [(10, 5), (6, 3)].map(it => List.filled(7, it)),
  is_retired: List<Bool> = [false, false],
  claims: List<Claim> = [],
}

fn Model.home_on(self, who: Who, date: Str) -> Home? {
  @homes[Int(who)][Int(try Edge.all.last_where(it => it.date <= date))]
}

// Whether the rules let this person hold this seat, as the claim with this number.
fn Model.may_hold(self, number: Int, who: Who, seat: Seat) -> Bool {
  for i, other in @claims {
    if i == number { continue }
    is_same_shift = other.seat.day == seat.day and other.seat.period == seat.period
    if other.status is :accepted and other.seat == seat { return false }
    if other.status is :accepted | :waiting and other.who == who and is_same_shift { return false }
  }

  @home_on(who, seat.day.date) is not none
}

// Each of these returns whether the server should allow it.

fn Model.hand_in(edit self, who: Who, seat: Seat) -> Bool {
  if @is_retired[Int(seat.job)] or not @may_hold(@claims.size, who, seat) { return false }
  @claims.push(Claim { who, seat })
  true
}

fn Model.accept(edit self, number: Int) -> Bool {
  Claim { who, seat, status, .. } = @claims[number]
  if status is not :waiting or not @may_hold(number, who, seat) { return false }
  (points, bonus) = @rates[Int(seat.job)][Int(seat.day)]
  worth = if seat.period is :night { points + bonus } else { points }
  @claims[number] = Claim { who, seat, status: :accepted, points: worth }
  true
}

fn Model.send_back(edit self, number: Int) -> Bool {
  Claim { who, seat, status, .. } = @claims[number]
  if status is :returned | :withdrawn { return false }
  @claims[number] = Claim { who, seat, status: :returned }
  true
}

fn Model.correct(edit self, number: Int, seat: Seat) -> Bool {
  Claim { who, status, .. } = @claims[number]
  if status is :accepted | :withdrawn or not @may_hold(number, who, seat) { return false }
  if @is_retired[Int(seat.job)] and seat != @claims[number].seat { return false }
  @claims[number] = Claim { who, seat }
  true
}

fn Model.withdraw(edit self, number: Int) -> Bool {
  if @claims[number].status is :accepted | :withdrawn { return false }
  @claims[number].status = :withdrawn
  true
}

fn Model.set_homes(edit self, who: Who, homes: List<Home?>) -> Bool {
  credited = @claims.filter(it => it.who == who and it.status is :accepted)
  if credited.any(it => homes[Int(it.seat.day)] is none) { return false }
  @homes[Int(who)] = homes
  true
}

fn Model.set_rate(edit self, job: Job, from: Edge, points: Int, bonus: Int) -> Bool {
  credited = @claims.filter(it => it.seat.job == job and it.status is :accepted)
  if credited.any(it => it.seat.day.date >= from.date) { return false }
  @rates[Int(job)][Int(from)..].fill((points, bonus))
  true
}

// A month is written as "2024-02".
fn dates_in(month: Str) -> List<Text> {
  length = match month[5..] {
    "02" => if month == "2024-02" { 29 } else { 28 }
    "04" | "06" | "09" | "11" => 30
    else => 31
  }

  List.filled_by(length, i => "{month}-{(i + 1).zero_pad(2)}")
}

fn Model.days(self, who: Who, home: Home, month: Str) -> Int {
  dates_in(month).count(date => @home_on(who, date) == home)
}

// `time` is a month or a year.
fn Model.claims_in(self, time: Str, status: Status) -> List<Claim> {
  @claims.filter(it => it.status == status and it.seat.day.date.starts_with(time))
}

fn Model.credited(self, home: Home, time: Str) -> List<Claim> {
  @claims_in(time, :accepted).filter(it => @home_on(it.who, it.seat.day.date) == home)
}

// Takes a year's first months, and returns a tally for each Home in each. Each point is owed by
// whoever is then furthest below their part, or in a tie has been above it in fewer earlier months.
fn Model.tallies(self, months: [Text]) -> List<List<Tally>> {
  var by_month = List<List<Tally>>(), times_above = [0, 0, 0]
  for month in months {
    var tallies = Home.all.map(home => Tally {
      days: Who.all.sum(who => @days(who, home, month)),
      earned: @credited(home, month).sum(it => it.points),
    })

    (points, days) = (tallies.sum(it => it.earned), tallies.sum(it => it.days))
    for _ in 0..points {
      excess = tallies.map(it => it.share * days - points * it.days)
      tallies[List.filled_by(3, i => (excess[i], times_above[i], i)).sorted()[0].2].share += 1
    }

    for i, it in tallies { times_above[i] += Int(it.share * days > points * it.days) }
    by_month.push(tallies)
  }

  by_month
}

// ## The server

// The lists have ids, by the model's numbers.
data Office {
  admin: TestClient,
  homes: List<Text>,
  jobs: List<Text>,
  people: List<Text>,
  shifts: List<Text> = [],
}

fn Office.new() -> Office {
  admin = signed_in("admin")
  homes = Home.all.map(home => add_institute(admin, home.name))
  jobs = [add_post(admin, "Leader", 10, 5), add_post(admin, "Operator", 6, 3)]
  people = Who.all.map(who => add_person(admin, who.name, homes[Int(who) % 2], "2023-12-31"))
  Office { admin, homes, jobs, people }
}

fn Office.slot(self, seat: Seat) -> Slot { slot(seat.day.date, seat.period, @jobs[Int(seat.job)]) }

fn Office.seen(self, number: Int) -> Seen<Version> {
  Seen.of(@admin.send(Server.shifts.one(@shifts[number])).row.version)
}

// Has one membership for each unbroken stay, and lists the latest first.
fn Office.memberships(self, homes: [Home?]) -> Memberships {
  var stays = List<membership.Membership>()
  for i in reverse 0..homes.size {
    home = homes[i] else continue
    if i > 0 and homes[i - 1] == home { continue }
    next = Edge.all[i..].first_where(it => homes[Int(it)] != home)
    stays.push(member_of(@homes[Int(home)], Edge.all[i].date, next?.eve else ""))
  }

  stays
}

// A refusal has to be a mutation's own, and not a broken rule or a panic.
fn is_allowed(call: fn() fails calls.CallError) -> Bool {
  call() catch refusal {
    expect refusal.kind is :invalid
    return false
  }

  true
}

// Takes the step on both, and expects both to allow it or both to refuse.
fn take_step(edit office: Office, edit model: Model, step: Step) {
  (admin, count) = (copy office.admin, model.claims.size)
  match step {
    :hand_in(who, seat) | :serve(who, seat) => {
      handing_in = Server.shifts.hand_in(office.slot(seat), none, "", office.people[Int(who)])
      expect is_allowed(() => admin.send(handing_in)) == model.hand_in(who, seat)
      if model.claims.size == count { return }
      ids = admin.send(Server.review.queue()).map(row => row.version.id)
      office.shifts.push(ids.max() else panic("it's waiting"))
      if step is :serve(..) { take_step(edit office, edit model, :accept(u8(count))) }
    }
    :accept(_) | :send_back(_) | :correct(..) | :withdraw(_) if count == 0 => {}
    :accept(n) => {
      accepting = Server.review.accept(look_at(admin, office.seen(n % count)))
      expect is_allowed(() => admin.send(accepting)) == model.accept(n % count)
    }
    :send_back(n) => {
      returning = Server.review.send_back(office.seen(n % count), "No.")
      expect is_allowed(() => admin.send(returning)) == model.send_back(n % count)
    }
    :correct(n, seat) => {
      correcting = Server.shifts.correct(office.seen(n % count), office.slot(seat))
      expect is_allowed(() => admin.send(correcting)) == model.correct(n % count, seat)
    }
    :withdraw(n) => {
      withdrawing = Server.shifts.withdraw(office.seen(n % count))
      expect is_allowed(() => admin.send(withdrawing)) == model.withdraw(n % count)
    }
    :move(who, home, from, until) => {
      (first, past_last) = (Int(from), if until is some(edge) { Int(edge) } else { Edge.all.size })
      var homes = copy model.homes[Int(who)]
      homes[min(first, past_last)..max(first, past_last)].fill(home)
      (id, dates) = (office.people[Int(who)], office.memberships(homes))
      expect is_allowed(() => set_dates(admin, id, dates)) == model.set_homes(who, homes)
    }
    :set_rate(job, from, points, bonus) => {
      expect is_allowed(() => change_rate(admin, office.jobs[Int(job)], from.date, points, bonus))
        == model.set_rate(job, from, points, bonus)
    }
    :retire(job, is_retired) => {
      retire(admin, office.jobs[Int(job)], is_retired: is_retired)
      model.is_retired[Int(job)] = is_retired
    }
    :restart => {
      kill()
      start([])
    }
  }
}

// ## Comparing them

// `so_far` has the year's months from January, and `time` picks those that are shown.
fn expect_standings(model: Model, time: Str, so_far: [Text], shown: Standings) {
  months = so_far.filter(month => month.starts_with(time))
  by_month = model.tallies(so_far)[so_far.size - months.size..].list()
  var rows = List<(Int, Text, Tally, List<Tally>)>()
  for home in Home.all {
    tallies = by_month.map(it => it[Int(home)])
    (days, share) = (tallies.sum(it => it.days), tallies.sum(it => it.share))
    earned = model.credited(home, time).sum(it => it.points)
    if days > 0 {
      rows.push((earned - share, home.name, Tally { days, earned, share }, tallies))
    }
  }

  expect shown.months.map(month => "{month}") == months
  expect shown.rows.map(it => (it.balance, it.short_name, it.total, it.months))
    == rows.sorted_by(row => -row.0)
  expect shown.shift_count == model.claims_in(time, :accepted).size
  expect shown.waiting == model.claims_in(time, :waiting).size
}

fn expect_institute(office: Office, model: Model, home: Home, year: time.Year, months: [Text]) {
  people = Who.all.map(who => {
    served = model.credited(home, "{year}").filter(it => it.who == who)
    (days, nights) = (
      months.sum(month => model.days(who, home, month)),
      served.count(it => it.seat.period is :night),
    )
    (Text(who.name), days, served.size, nights, served.sum(it => it.points))
  })

  shown = office.admin.send(Server.institute_year.get(office.homes[Int(home)], year))
  expect shown.months == model.tallies(months).map(it => it[Int(home)])
  expect shown.people.map(it => (it.name, it.days, it.shifts, it.nights, it.points))
    == people.filter(person => person.1 > 0)
}

fn expect_person(office: Office, model: Model, who: Who) {
  served = model.claims.filter(it => it.who == who and it.status is :accepted).map(it => {
    home = model.home_on(who, it.seat.day.date) else panic("they were a member")
    (office.slot(it.seat).key(), Text(home.name), it.points)
  })

  shown = office.admin.send(Server.roster.person(office.people[Int(who)])).credited
  expect shown.map(it => (it.slot.key(), it.institute, it.points)) == served.sorted().reversed()
}

fn expect_rota(office: Office, model: Model, month: YearMonth) {
  claims = model.claims_in("{month}", :accepted) + model.claims_in("{month}", :waiting)
  claimed = claims.map(it => {
    home = model.home_on(it.who, it.seat.day.date)?.name else ""
    (office.slot(it.seat).key(), Text(it.who.name), Text(home), it.status is :accepted)
  })

  seats = office.admin.send(Server.rota.of_month(month)).flat_map(row => row.seats)
  shown = seats.flat_map(seat => {
    seat.claimants.map(it => (seat.slot.key(), it.name, it.institute, it.is_accepted))
  })

  expect shown.sorted() == claimed.sorted()
  listed =
    Job.all.count(job => not model.is_retired[Int(job)] or claims.any(it => it.seat.job == job))
  expect seats.size == dates_in("{month}").size * Period.all.size * listed
  for job in Job.all {
    for seat in seats.filter(it => it.slot.post_id == office.jobs[Int(job)]) {
      expect seat.is_open
        != (model.is_retired[Int(job)] or seat.claimants.any(it => it.is_accepted))
    }
  }
}

// A scene starts on 2027-03-01, so three months of that year have begun.
fn expect_same_figures(office: Office, model: Model) {
  for (year, count) in [(2023, 12), (2024, 12), (2027, 3)] {
    months = List.filled_by(count, i => "{year}-{(i + 1).zero_pad(2)}")
    expect_standings(model, "{year}", months, office.admin.send(Server.standings.of_year(year)))
    for home in Home.all { expect_institute(office, model, home, year, months) }
  }

  february = office.admin.send(Server.standings.of_month(YearMonth { year: 2024, month: 2 }))
  expect_standings(model, "2024-02", ["2024-01", "2024-02"], february)
  expect_rota(office, model, february.months[0])
  for who in Who.all { expect_person(office, model, who) }
}

fn play_history(steps: [Step]) {
  play(() => {
    var office = Office(), model = Model {}
    for i, step in steps {
      take_step(edit office, edit model, step)
      if i % 8 == 7 { expect_same_figures(office, model) }
    }

    expect_same_figures(office, model)
  })
}

// An array keeps every history long enough for its steps to meet.
test "the standings agree with a plain model after any history" (steps: [Step; 32]) {
  set_time_limit(5m)
  play_history(steps)
}

test "the standings agree with the model through a dispute, a gap and a move on a leap day" {
  (leap_night, new_years_night) = (
    Seat { day: :leap_day, period: :night, job: :leader },
    Seat { day: :new_years_eve, period: :night, job: :operator },
  )
  play_history([
    :hand_in(:bo, leap_night),
    :serve(:ann, leap_night),
    :accept(0),
    :serve(:cy, new_years_night),
    :move(:ann, :pisa, :leap_day, none),
    :move(:ann, none, :february, :march),
    :move(:ann, none, :february, :leap_day),
    :set_rate(:leader, :leap_day, 100, 1),
    :set_rate(:leader, :march, 50, 2),
    :send_back(1),
    :accept(0),
    :correct(1, leap_night),
    :correct(1, Seat { ..leap_night, day: :march }),
    :restart,
    :accept(1),
  ])
}

test "the standings agree with the model when a move makes a tie, and a return changes its turn" {
  play_history([
    :move(:cy, :pisa, :new_years_eve, none),
    :serve(:ann, Seat { day: :new_years_eve, period: :day, job: :leader }),
    :serve(:ann, Seat { day: :new_year, period: :day, job: :leader }),
    :serve(:bo, Seat { day: :february, period: :day, job: :leader }),
    :serve(:cy, Seat { day: :march, period: :day, job: :leader }),
    :send_back(1),
    :correct(1, Seat { day: :end_of_january, period: :evening, job: :leader }),
    :accept(1),
    :send_back(1),
  ])
}
