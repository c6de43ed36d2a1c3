import server/access_test { Customer }
import server/scenarios { anonymous }
import server/two_worlds
import ./account { joined, signed_in }
import ./main { play }
import ./accounts { invited, let_in }
import ./institutes { add_institute }
import ./roster { add_person }

// This fails if a user can see or change what's another's, or use what's only for staff. It finds
// each export by itself. What the whole collaboration may read is listed here.
test "each route keeps users apart" with scenarios {
  set_time_limit(5m)
  access_test.run(play, set_up_users, [
    :shared("/_calls/account/join"),
    :shared("/_calls/reset/*"),
    :shared_reply("/_calls/institutes/list"),
    :shared_reply("/_calls/posts/list"),
    :shared_reply("/_calls/roster/list"),
    :shared("/_calls/roster/person"),
  ])
}

// The test above lets a `:shared` route send anything. This one plays a scene twice, changing only
// a secret, and fails if any route then sends an outsider something different.
test "only staff can tell what a member's email address is" with scenarios {
  set_time_limit(5m)
  two_worlds.run(play, worlds => {
    (admin, (bo, _)) = (signed_in("admin"), invited("bo"))
    _ = worlds.secretly_either(
      owner: admin,
      outsiders: [bo, anonymous()],
      () => admin.post_call(Server.accounts.invite("Ann", "ann@example.com", :researcher)),
      () => admin.post_call(Server.accounts.invite("Ann", "amy@example.com", :researcher)),
    )
  })
}

// Each list says what may be used after `except`, so that a route that's added later is refused
// too.
const only_for_admins = """
  /_calls/accounts/* except /_calls/accounts/list /_calls/accounts/invite /_calls/accounts/withdraw
  /_calls/accounts/set_disabled /_calls/accounts/match_to_roster
  """

const not_for_newcomers =
  "/* except /_calls/account/* /_calls/reset/* /_calls/session /_calls/sign_out"

// This is called for each of two users, on one server. If the test can't make an export work, it
// prints a line to add here, and a release waits for that.
fn set_up_users(name: Str) -> Customer {
  (admin, newcomer, signed_out) = (signed_in("admin"), joined("new-{name}"), joined("old-{name}"))
  expect signed_out.post("/_calls/sign_out", "").status() == 204
  ((clerk, _), (leaver, leaver_id)) =
    (invited("clerk-{name}", :coordinator), invited("left-{name}", :coordinator))

  person_id = add_person(admin, "Dr {name}", add_institute(admin, name))
  researcher = let_in(admin, name, person_id)
  Customer {
    people: [researcher],
    staff: [copy admin, copy clerk],  // They may see every user's data.
    staff_only: [
      "/_calls/accounts/*",
      "/_calls/institutes/add", "/_calls/institutes/update",
      "/_calls/posts/add", "/_calls/posts/update",
      "/_calls/roster/add", "/_calls/roster/update",
    ],
    refused: [
      (signed_out, "/_calls/account/me"),
      (newcomer, not_for_newcomers),
      (clerk, only_for_admins),
    ],
    leavers: [(leaver, admin.new_call(Server.accounts.set_disabled(leaver_id, true)))],
  }
}
