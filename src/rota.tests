import test_tabs { css }
import server/scenarios
import ./bookings { book_run, open_ids }
import ./cast { Cast, hand_in, serve, slot }
import ./main { play }
import ./posts { retire }
import ./review
import ./standings { eventful_winter }
import ./shifts

with scenarios

test "the rota shows accepted and waiting shifts, and links only to those one may open"
    with test_tabs {
  play(() => {
    Cast { admin, ann, .. } = eventful_winter()
    tab = ann.open_tab("/months/2027-02")
    expect tab.count(css("#rota tbody tr")) == 28
    expect tab.texts(css("#rota .claimant")) == ["Ann", "Ann", "Bo waiting", "Bo"]
    expect tab.texts(css("#rota tr:nth-child(10) td:nth-child(4) .seat:first-child p")) == ["Ann"]
    expect tab.texts(css("#rota .mine")) == ["Ann", "Ann"]
    expect tab.texts(css("#rota a")) == ["Ann", "Ann"]
    expect tab.has_text(css("#rota"), "164 posts haven't been handed in.")
    expect admin.open_tab("/months/2027-02").count(css("#rota a")) == 4

    tab.click("Next month")
    expect tab.is_visible("No shift has ended yet.")
  })
}

test "a researcher hands in an empty seat from the rota" with test_tabs {
  play(() => {
    Cast { ann, trap, .. } = Cast(today: "2027-03-01")
    tab = ann.open_tab("/months/2027-02")
    tab.click("Hand in Trap on the evening shift of 3 Feb 2027")
    tab.click(css("dialog .primary"))
    expect tab.texts(css("#rota .claimant")) == ["Ann waiting"]
    expect ann.send(Server.shifts.mine()).map(row => row.slot)
      == [slot("2027-02-03", :evening, trap)]
  })
}

test "a retired post is listed only in months when it was served" {
  play(() => {
    Cast { admin, ann, leader, .. } = Cast(today: "2027-03-01")
    serve(admin, ann, slot("2027-01-10", :day, leader))
    retire(admin, leader)

    january = ann.send(Server.rota.of_month(YearMonth { year: 2027, month: 1 }))
    february = ann.send(Server.rota.of_month(YearMonth { year: 2027, month: 2 }))
    expect january[0].seats.map(it => it.may_hand_in) == [false, true, false, true, false, true]
    expect february[0].seats.map(it => it.post) == ["Trap", "Trap", "Trap"]
  })
}

test "a retired post stays listed for a waiting shift, but not a returned one or a cancelled booking"
    with test_tabs {
  play(() => {
    Cast { admin, ann, bo, cy, trap, .. } = Cast()
    _ = hand_in(ann, slot("2026-12-05", :day, trap))
    admin.send(Server.review.send_back(hand_in(bo, slot("2026-11-05", :day, trap)), "No."))
    book_run(cy, slot("2027-02-01", :day, trap))
    cy.send(Server.bookings.cancel(open_ids(cy)))
    retire(admin, trap)

    tab = ann.open_tab("/months/2026-12")
    expect tab.texts(css("#rota .seat > small")).count(it => it == "Trap") == 93
    expect tab.count(css("#rota [aria-label^='Hand in Trap']")) == 0
    expect tab.count(css("#rota [aria-label^='Hand in Leader']")) == 93
    expect tab.has_text(css("#rota"), "93 posts haven't been handed in.")
    tab.visit("/months/2026-11")
    expect not tab.has_text(css("#rota"), "Trap")
    expect tab.has_text(css("#rota"), "90 posts haven't been handed in.")
    for month in ["2026-11", "2026-12", "2027-02"] {
      tab.visit("/schedule/{month}")
      expect tab.has_text(css("#schedule"), "Leader") and not tab.has_text(css("#schedule"), "Trap")
    }

    expect tab.texts(css(".stats dd"))[0] == "84"
  })
}
