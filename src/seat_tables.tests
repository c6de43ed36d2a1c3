// How Schedule and "Who served" are laid out. These tests measure the page, so they run in
// Chromium.
import test_tabs { BoundingBox, BrowserTab, css }
import server/scenarios { move_clock, wait }
import ./account { signed_in }
import ./cast { Equals, hand_in, slot }
import ./main { play }
import ./posts { add_post }
import ./sample

with scenarios, test_tabs

// No line of these tables' text is taller than this, in pixels.
const line = 22.0

fn fits_across(box: BoundingBox, width: Int) -> Bool {
  box.x >= 0.0 and box.x + box.width <= F64(width)
}

test "the sample's names and buttons are whole, and on the screen, at each width" {
  set_time_limit(3m)
  play(() => {
    move_clock(24h * -51)
    admin = signed_in("admin")
    admin.send(Server.sample.load())
    tab = admin.open_tab(each("/schedule/2027-01", "/months/2026-12"))
    for width in [390, 640, 768, 769, 820, 844, 900, 960, 1_024, 1_920] {
      tab.resize(width, 900)

      // Each of the sample's people has two names.
      names = tab.bounding_boxes(css(".claimant a"))
      buttons = tab.bounding_boxes(css(".seat button"))
      expect names.size > 60 and names.all(it => it.height < 2.0 * line)
      expect buttons.all(it => it.height < 2.0 * line and it.width > it.height)
      expect (names + buttons).all(it => fits_across(it, width))
      if tab.address().starts_with("/schedule") {
        tab.click("Go to today")
        wait(2s)
        expect 50.0 < tab.bounding_box(css("#today")).y < 800.0
      }
    }
  })
}

test "Who served shows each post's name in full" {
  set_time_limit(3m)
  play(() => {
    Equals { admin, ann, bo, .. } = Equals()
    (positrons, antiprotons) = ("Trap operator (positrons)", "Trap operator (antiprotons)")
    _ = hand_in(bo, slot("2027-01-02", :day, add_post(admin, positrons, 8, 4)))
    _ = hand_in(ann, slot("2027-01-01", :day, add_post(admin, antiprotons, 8, 4)))
    _ = add_post(admin, "W".repeat(100), 8, 4)
    tab = ann.open_tab("/months/2027-01")
    for width in [390, 820, 1_280, 1_920] {
      tab.resize(width, 900)
      expect tab.texts(css(".seat:has(.claimant)"))
        == ["{antiprotons} Ann waiting", "{positrons} Bo waiting"]
      expect tab.count(css(".seat > small")) == 8 * 3 * 4
      expect not tab.overflows_horizontally(css("html, .seat, .seat > *"))
    }
  })
}
