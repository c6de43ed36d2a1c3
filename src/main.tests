// Scenes run the real main on a simulated network, disk and clock.
import test_tabs
import server/scenarios
import ./account { joined, signed_in }  // so that stet eval has them
import ./standings { eventful_winter }

// Starts the server and runs a scene. Put any settings that the server needs here, as in "LIMIT=5".
pub fn play(scene: fn()) {
  settings: [Str] = [
    "ADMIN_EMAIL=admin@example.com",
    "ADMIN_PASSWORD=a-password",
    "SMTP={scenarios.mail_relay_address("smtp")}",
    "MAIL_FROM=app@example.com",
    "SITE_URL=https://app.example",
  ]

  scenarios.run(main, settings: settings, scene)
}

test "clicking and typing at random breaks no screen" with scenarios, test_tabs {
  set_time_limit(5m)
  play(() => {
    cast = eventful_winter()
    address = each(
      "/",
      "/months/2027-02",
      "/shifts",
      "/review",
      "/roster/{cast.ann_id}",
      "/setup",
      "/accounts",
    )
    cast.admin.open_tab(address).run_random_steps(40)
  })
}
