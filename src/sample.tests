import test_tabs
import server/scenarios
import ./account { signed_in }
import ./bookings { open_ids }
import ./main { play }
import ./outlook
import ./schedule { booked_in, empty_in }
import ./standings

test "the sample loads once, and each of its months balances" with scenarios, test_tabs {
  set_time_limit(2m)
  play(() => {
    admin = signed_in("admin")
    tab = admin.open_tab("/")
    tab.click("Load a sample collaboration")
    tab.click("Load it")
    expect not tab.is_visible("Set up your collaboration")
    expect admin.send(Server.sample.load()) fails e and e.message.contains("before anything else")

    year = admin.send(Server.standings.of_year(2026))
    expect year.rows.size == 7 and year.shift_count > 1_500
    for i in 0..12 { expect year.rows.sum(row => row.months[i].balance()) == 0 }
    expect not admin.send(Server.review.queue()).is_empty()
    expect not admin.send(Server.shifts.mine()).is_empty()

    expect booked_in(admin, "2027-03").size > 60 and empty_in(admin, "2027-03") > 30
    expect not open_ids(admin).is_empty()
    prospects = admin.send(Server.outlook.of_year(2027))
    expect prospects.all(row => row.total.booked > 0) and prospects.sum(row => row.balance) == 0
  })
}
