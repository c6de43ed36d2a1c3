import calls { Edit, Seen }
import test_tabs { css }
import server/access_test { Customer, Exception }
import server/request_search
import server/scenarios { TestClient, anonymous, checkpoint, move_clock }
import server/two_worlds
import ../share/membership { day, member_of }
import ../share/shift { Rate, always }
import ./account { joined, mailed_code, signed_in }
import ./accounts { id_of, invited, let_in }
import ./cast { Cast, hand_in, look_at, shift_at, slot, terms_of }
import ./institutes { add_institute }
import ./main { play }
import ./posts { add_post, retire }
import ./roles { Role }
import ./roster { add_person, set_dates }
import ./shifts
import ./reset
import ./review
import ./sample
import ./bookings { book_run, open_ids }

with scenarios

// What the whole collaboration may read or use.
fn shared() -> List<Exception> {
  [
    :shared("/_calls/account/join"),
    :shared("/_calls/reset/*"),
    :shared_reply("/_calls/institutes/list"),
    :shared_reply("/_calls/posts/list"),
    :shared_reply("/_calls/roster/list"),
    :shared("/_calls/roster/person"),
    :shared_reply("/_calls/standings/*"),
    :shared_reply("/_calls/rota/*"),
    :shared_reply("/_calls/schedule/*"),
    :shared_reply("/_calls/outlook/*"),
    :shared("/_calls/institute_year/get"),
    :shared_input("/_calls/shifts/*", "post_id"),
    :shared_input("/_calls/bookings/book", "post_id"),
  ]
}

const only_for_coordinators: List<Text> = [
  "/_calls/accounts/*",
  "/_calls/bookings/all_due",
  "/_calls/bookings/swap",
  "/_calls/institutes/add",
  "/_calls/institutes/update",
  "/_calls/posts/add",
  "/_calls/posts/set_rate",
  "/_calls/posts/update",
  "/_calls/review/*",
  "/_calls/roster/add",
  "/_calls/roster/update",
  "/_calls/sample/*",
]

// These say what may be used after `except`, so that a route that's added later is refused too.
const only_for_admins = """
  /_calls/accounts/* except /_calls/accounts/list /_calls/accounts/invite /_calls/accounts/withdraw
  /_calls/accounts/set_disabled /_calls/accounts/match_to_roster /_calls/accounts/newcomer_count
  """

const not_for_newcomers =
  "/* except /_calls/account/* /_calls/reset/* /_calls/session /_calls/sign_out"

// This finds each export by itself, and fails if a researcher can see or change what's another's,
// or use what's only for coordinators.
test "each route keeps users apart" {
  set_time_limit(5m)
  access_test.run(play, with_each_role, shared())
}

test "every route refuses a newcomer" {
  set_time_limit(5m)
  access_test.run(play, with_a_newcomer, shared())
}

// This sends generated requests, and moves the clock and restarts the server. Each seed takes over
// a minute, so it has only three. Which routes a seed gets to save is a matter of luck, so add one
// if a route is reported as not tested. Two routes can't save anything here, as they need an empty
// server or a mailed code, and sample.tests and reset.tests cover those.
test "no request breaks a rule or panics" {
  set_time_limit(20m)
  never_save: [Str] = ["POST /_calls/sample/load", "POST /_calls/reset/set_password"]
  request_search.run(play, each(1, 2, 10), with_examples, except: never_save, requests: 3000)
}

// This plays a scene twice, changing only a secret, and fails if any route then sends an outsider
// something different.
test "only a coordinator can tell what someone's email address is" {
  set_time_limit(5m)
  two_worlds.run(play, worlds => {
    admin = signed_in("admin")
    bo = let_in(admin, "bo", add_person(admin, "Bo", add_institute(admin, "Oslo")))
    book_run(bo, slot("2027-03-02", :day, add_post(admin, "Leader", 10, 5)), "2027-03-03")
    booked = open_ids(bo)
    move_clock(72h)
    _ = worlds.secretly_either(
      owner: admin,
      outsiders: [bo, anonymous()],
      () => admin.post_call(Server.accounts.invite("Ann", "ann@example.com", :researcher)),
      () => admin.post_call(Server.accounts.invite("Ann", "amy@example.com", :researcher)),
    )

    bo.send(Server.bookings.hand_in(booked[..1]))
    bo.send(Server.bookings.cancel(booked[1..]))
    make_other_calls([bo, anonymous()])
  })
}

test "wherever an author is named, coordinators are shown their address, and researchers aren't"
    with test_tabs {
  play(() => {
    Cast { admin, ann, ann_id, bern, leader, .. } = Cast(today: "2027-03-01")
    (twin, night) = (joined("twin", shown_as: "Admin"), slot("2027-02-10", :night, leader))
    admin.send(Server.accounts.set_role(id_of(admin, "twin"), :coordinator))
    seen = hand_in(ann, night)
    twin.send(Server.shifts.correct(seen, night))
    admin.send(Server.review.accept(look_at(admin, seen)))
    twin.send(Server.review.send_back(Seen.of(shift_at(ann, night).version), "No."))
    admin.send(Server.shifts.withdraw(Seen.of(shift_at(ann, night).version)))
    set_dates(twin, ann_id, [member_of(bern, "2025-01-01")])
    admin.send(Server.accounts.set_disabled(id_of(admin, "twin"), true))

    (address, names) = each(
      ("/roster/{ann_id}", "twin admin"),
      ("/shifts/{seen.value.id}", "ann twin admin twin admin"),
    )
    authors = names.split(' ').list()
    for viewer in [admin, invited("cora", :coordinator).0] {
      entries = viewer.open_tab(address).texts(css(".history li"))
      expect entries.size == authors.size
      for i, entry in entries { expect entry.contains("{authors[i]}@example.com") }
    }

    entries = ann.open_tab(address).texts(css(".history li"))
    expect entries.size == authors.size and not entries.any(entry => entry.contains("@"))
  })
}

test "a researcher can't tell the address of whoever decided their shift or saved their dates" {
  set_time_limit(5m)

  // The outsiders learn Cora's password from the scene, and could sign in as her with it.
  two_worlds.run(play, except: ["POST /_calls/account/sign_in"], scene: worlds => {
    Cast { admin, ann, ann_id, bern, leader, .. } = Cast(today: "2027-03-01")
    night = slot("2027-02-10", :night, leader)
    book_run(ann, slot("2027-03-20", :night, leader))
    (seen, booked, since) = (hand_in(ann, night), open_ids(ann), checkpoint())
    _ = worlds.secretly_either(
      owner: admin,
      outsiders: [ann, anonymous()],
      () => admin.post_call(Server.accounts.invite("Cora", "cora@example.com", :coordinator)),
      () => admin.post_call(Server.accounts.invite("Cora", "cleo@example.com", :coordinator)),
    )

    has_cora = admin.send(Server.accounts.list()).any(it => it.email == "cora@example.com")
    name = if has_cora { "cora" } else { "cleo" }
    anonymous().send(Server.reset.set_password(mailed_code(name, since), "a-password"))
    cora = signed_in(name)
    cora.send(Server.review.send_back(seen, "Wrong day."))
    ann.send(Server.shifts.correct(Seen.of(shift_at(ann, night).version), night))
    ann.send(Server.shifts.withdraw(Seen.of(shift_at(ann, night).version)))
    expect ann.send(Server.accounts.withdraw(id_of(admin, name))) fails e and e.kind is :forbidden
    set_dates(cora, ann_id, [member_of(bern, "2025-01-01")])
    cora.send(Server.bookings.cancel(booked))
    _ = ann.send(Server.bookings.one(booked[0]))
    _ = ann.send(Server.shifts.one(seen.value.id))
    _ = ann.send(Server.roster.person(ann_id))
    make_other_calls([ann, anonymous()])
  })
}

test "neither person in a swap can tell the address of whoever made it" {
  set_time_limit(5m)
  two_worlds.run(play, worlds => {
    Cast { admin, ann, bo, leader, .. } = Cast(today: "2027-03-01")
    twin = joined("twin", shown_as: "Admin")
    admin.send(Server.accounts.set_role(id_of(admin, "twin"), :coordinator))
    book_run(ann, slot("2027-03-20", :night, leader))
    book_run(bo, slot("2027-03-25", :night, leader))
    (anns, bos) = (open_ids(ann), open_ids(bo))
    swapping = Server.bookings.swap(anns[0], bos[0])
    _ = worlds.secretly_either(
      owner: admin,
      outsiders: [ann, bo, anonymous()],
      () => admin.post_call(swapping),
      () => twin.post_call(swapping),
    )

    for id in anns + open_ids(ann) { _ = ann.send(Server.bookings.one(id)) }
    for id in bos + open_ids(bo) { _ = bo.send(Server.bookings.one(id)) }
    make_other_calls([ann, bo, anonymous()])
  })
}

test "another researcher can't tell what's been written about a shift" {
  set_time_limit(5m)
  two_worlds.run(play, worlds => {
    Cast { admin, ann, bo, leader, .. } = Cast(today: "2027-03-01")
    night = slot("2027-02-10", :night, leader)
    _ = hand_in(bo, night)
    _ = worlds.secretly_either(
      owner: ann,
      outsiders: [bo, anonymous()],
      () => ann.post_call(Server.shifts.hand_in(night, none, "I left early with a migraine")),
      () => ann.post_call(Server.shifts.hand_in(night, none, "All quiet")),
    )

    anns = shift_at(ann, night)
    admin.send(Server.review.send_back(Seen.of(anns.version), "You wrote: {anns.note}"))
    make_other_calls([bo, anonymous()])
  })
}

test "another researcher can't tell whether a shift was returned or withdrawn" {
  set_time_limit(5m)
  two_worlds.run(play, worlds => {
    Cast { admin, ann, bo, leader, .. } = Cast(today: "2027-03-01")
    night = slot("2027-02-10", :night, leader)
    (anns, _) = (hand_in(ann, night), hand_in(bo, night))
    _ = worlds.secretly_either(
      owner: ann,
      outsiders: [bo, anonymous()],
      () => admin.post_call(Server.review.send_back(anns, "You weren't there.")),
      () => ann.post_call(Server.shifts.withdraw(anns)),
    )

    make_other_calls([bo, anonymous()])
  })
}

test "another researcher can't tell whether a booking is due" {
  set_time_limit(5m)
  two_worlds.run(play, worlds => {
    Cast { admin, ann, bo, leader, .. } = Cast(today: "2027-03-01")
    evening = slot("2027-03-01", :evening, leader)
    book_run(ann, evening)
    booked = open_ids(ann)
    move_clock(24h)
    (anns, _) = (hand_in(ann, evening), hand_in(bo, evening))
    _ = worlds.secretly_either(
      owner: ann,
      outsiders: [bo, anonymous()],
      () => admin.post_call(Server.review.send_back(anns, "You weren't there.")),
      () => ann.post_call(Server.shifts.withdraw(anns)),
    )

    try_anothers_bookings(bo, booked)
    make_other_calls([bo, anonymous()])
  })
}

fn try_anothers_bookings(outsider: TestClient, ids: List<Text>) {
  expect outsider.send(Server.bookings.hand_in(ids)) fails e and e.kind is :not_found
  expect outsider.send(Server.bookings.cancel(ids)) fails e and e.kind is :not_found
}

test "another researcher can't tell who made a booking" {
  set_time_limit(5m)
  two_worlds.run(play, worlds => {
    Cast { admin, ann, bo, ann_id, leader, .. } = Cast(today: "2027-03-01")
    booking = Server.bookings.book(slot("2027-03-20", :night, leader), none, ann_id)
    _ = worlds.secretly_either(
      owner: ann,
      outsiders: [bo, anonymous()],
      () => admin.post_call(booking),
      () => ann.post_call(booking),
    )

    try_anothers_bookings(bo, open_ids(ann))
    make_other_calls([bo, anonymous()])
  })
}

test "a newcomer can't let themselves in, or give themselves a role" {
  play(() => {
    Cast { admin, bern, .. } = Cast(today: "2027-03-01")
    (newcomer, own_id) = invited("di")
    matching = Edit<Text?>.of(none, add_person(admin, "Di", bern))
    expect newcomer.send(Server.accounts.match_to_roster(own_id, matching)) fails e
      and e.kind is :forbidden
    for role in Role.all {
      expect newcomer.send(Server.accounts.set_role(own_id, role)) fails e and e.kind is :forbidden
    }

    expect newcomer.send(Server.roster.list()) fails e and e.code == "newcomer"
  })
}

// two_worlds can't make these calls work by itself, since it has no mailbox and no empty server,
// and can't make up a post's rates or a pair of bookings.
fn make_other_calls(outsiders: [TestClient]) {
  rate = Rate { points: 20, night_bonus: 5 }
  raising = Server.posts.set_rate("a post", Seen.of(always(rate)), day("2027-03-02"), rate)
  for i, outsider in outsiders {
    (_, since) = (joined("spare{i}"), checkpoint())
    outsider.send(Server.reset.send_link("spare{i}@example.com"))
    outsider.send(Server.reset.set_password(mailed_code("spare{i}", since), "another-password"))
    expect outsider.send(Server.sample.load()) fails e and e.kind is :forbidden | :signed_out
    expect outsider.send(raising) fails e and e.kind is :forbidden | :signed_out
    expect outsider.send(Server.bookings.swap("one", "other")) fails e
      and e.kind is :forbidden | :signed_out
  }
}

// A set-up is called for each of two researchers, on one server.
fn researcher_with_shifts(name: Str) -> Customer {
  admin = signed_in("admin")
  institute_id = add_institute(admin, name)
  researcher = let_in(admin, name, add_person(admin, "Dr {name}", institute_id))
  colleague_id = add_person(admin, "Prof {name}", institute_id)
  admin.send(Server.accounts.invite(name, "prof-{name}@example.com", :researcher, colleague_id))

  // Posts are everyone's, so these aren't named after the researcher. The first has no bookings.
  retire(admin, add_post(admin, "Old post {admin.send(Server.posts.list()).size}", 10, 5))
  post_id = add_post(admin, "Post {admin.send(Server.posts.list()).size}", 10, 5)
  mistaken = hand_in(researcher, slot("2027-02-09", :day, post_id), "A note by {name}")
  researcher.send(Server.shifts.correct(mistaken, slot("2027-02-10", :day, post_id)))
  researcher.send(Server.shifts.hand_in(slot("2027-02-11", :night, post_id), day("2027-02-14")))
  book_run(researcher, slot("2027-06-01", :day, post_id), "2027-06-02")
  book_run(researcher, slot("2027-07-01", :day, post_id), "2027-07-02")

  // These are due by the end of the set-up.
  today = researcher.send(Server.account.me()).today
  book_run(researcher, slot("{today}", :evening, post_id), "{today.plus_days(3) else today}")
  move_clock(96h)
  Customer { people: [researcher], staff: [admin], staff_only: only_for_coordinators }
}

fn with_each_role(name: Str) -> Customer {
  var customer = researcher_with_shifts(name)
  signed_out = joined("old-{name}")
  expect signed_out.post("/_calls/sign_out", "").status() == 204
  (clerk, _) = invited("clerk-{name}", :coordinator)
  (leaver, leaver_id) = invited("left-{name}", :coordinator)
  disabling = customer.staff[0].new_call(Server.accounts.set_disabled(leaver_id, true))
  customer.staff.push(clerk)
  customer.refused = [(signed_out, "/_calls/account/me"), (clerk, only_for_admins)]
  customer.leavers = [(leaver, disabling)]
  finish(customer)
  customer
}

// These only work once, so they end a set-up. The return gives returned_count something to count.
fn finish(customer: Customer) {
  researcher = customer.people[0]
  researcher.send(Server.bookings.hand_in(open_ids(researcher)[..2]))
  researcher.send(Server.bookings.cancel(open_ids(researcher).reversed()[..2]))
  latest = Seen.of(researcher.send(Server.shifts.mine())[0].version)
  customer.staff[0].send(Server.review.send_back(latest, "It's not in the logbook."))
}

// Shows the search a request for each route that it can't make work by itself.
fn with_examples(name: Str) -> Customer {
  customer = researcher_with_shifts(name)
  (researcher, admin) = (customer.people[0], customer.staff[0])
  for guest in ["guest-{name}", "typo-{name}"] {
    admin.send(Server.accounts.invite(name, "{guest}@example.com", :researcher))
  }

  admin.send(Server.accounts.withdraw(id_of(admin, "typo-{name}")))
  (guest_id, spare_id) = (
    id_of(admin, "guest-{name}"),
    add_person(admin, "Guest {name}", add_institute(admin, "{name} 2")),
  )
  _ = admin.send(Server.accounts.match_to_roster(guest_id, Edit<Text?>.of(none, spare_id)))
  _ = admin.send(Server.accounts.match_to_roster(guest_id, Edit<Text?>.of(spare_id, none)))
  rows = researcher.send(Server.shifts.mine())
  admin.send(Server.review.accept(Seen.of(terms_of(rows[1]))))
  admin.send(Server.review.accept_all(Seen.of([terms_of(rows[3])])))
  researcher.send(Server.shifts.correct(Seen.of(rows[2].version), rows[2].slot, "A later note"))
  finish(customer)
  swap_two_bookings(admin, name)
  customer
}

// This leaves both people other bookings, for the search to swap.
fn swap_two_bookings(admin: TestClient, name: Str) {
  (home, post_id) = (add_institute(admin, "{name} 3"), add_post(admin, "Post of {name}", 10, 5))
  people = ["06", "07"].map(month => {
    person_id = add_person(admin, "Trader {month} {name}", home)
    book_run(admin, slot("2030-{month}-01", :day, post_id), "2030-{month}-03", person_id: person_id)
    person_id
  })

  lists = people.map(id => admin.send(Server.bookings.open(id)))
  _ = admin.send(Server.bookings.swap(lists[0][0].id, lists[1][0].id))
}

fn with_a_newcomer(name: Str) -> Customer {
  // The test's coordinators let in whoever is listed first, so that has to be someone else.
  (_, newcomer) = (joined("first-{name}"), joined("new-{name}"))
  customer = Customer { ..researcher_with_shifts(name), refused: [(newcomer, not_for_newcomers)] }
  finish(customer)
  customer
}
