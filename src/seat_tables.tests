// How Schedule and "Who served" are laid out. These tests measure the page, so they run in
// Chromium.
import test_tabs { BoundingBox, css }
import server/scenarios { move_clock, wait }
import ../share/shift { Period }
import ./account { signed_in }
import ./bookings { book_run }
import ./cast { Cast, hand_in, slot }
import ./institutes { add_institute }
import ./main { play }
import ./posts { add_post, retire }
import ./roster { add_person }
import ./sample
import ./shifts

with scenarios, test_tabs

// No line of these tables' text is taller than this, in pixels.
const line = 22.0

fn fits_across(box: BoundingBox, width: Int) -> Bool {
  box.x >= 0.0 and box.x + box.width <= F64(width)
}

test "the sample's names and buttons are whole, and on the screen, at each width" {
  set_time_limit(3m)
  play(() => {
    move_clock(24h * -51)
    admin = signed_in("admin")
    admin.send(Server.sample.load())
    tab = admin.open_tab(each("/schedule/2027-01", "/months/2026-12"))
    for width in [390, 640, 768, 769, 820, 844, 900, 960, 1_024, 1_920] {
      tab.resize(width, 900)

      // Each of the sample's people has two names.
      names = tab.bounding_boxes(css(".claimant a"))
      buttons = tab.bounding_boxes(css(".seat button"))
      expect names.size > 60 and names.all(it => it.height < 2.0 * line)
      expect buttons.all(it => it.height < 2.0 * line and it.width > it.height)
      expect (names + buttons).all(it => fits_across(it, width))
      if tab.address().starts_with("/schedule") {
        tab.click("Go to today")
        wait(2s)
        expect 50.0 < tab.bounding_box(css("#today")).y < 800.0
      }
    }
  })
}

test "Who served shows each post's name in full" {
  set_time_limit(3m)
  play(() => {
    Cast { admin, ann, bo, trap, .. } = Cast()
    retire(admin, trap)
    (positrons, antiprotons) = ("Trap operator (positrons)", "Trap operator (antiprotons)")
    _ = hand_in(bo, slot("2027-01-02", :day, add_post(admin, positrons, 8, 4)))
    _ = hand_in(ann, slot("2027-01-01", :day, add_post(admin, antiprotons, 8, 4)))
    _ = add_post(admin, "W".repeat(100), 8, 4)
    tab = ann.open_tab("/months/2027-01")
    for width in [390, 820, 1_280, 1_920] {
      tab.resize(width, 900)
      expect tab.texts(css(".seat:has(.claimant)"))
        == ["{antiprotons} Ann waiting", "{positrons} Bo waiting"]
      expect tab.count(css(".seat > small")) == 8 * 3 * 4
      expect not tab.overflows_horizontally(css("html, .seat, .seat > *"))
    }
  })
}

fn is_within(inner: BoundingBox, outer: BoundingBox) -> Bool {
  inner.x > outer.x - 1.0
    and inner.y > outer.y - 1.0
    and inner.x + inner.width < outer.x + outer.width + 1.0
    and inner.y + inner.height < outer.y + outer.height + 1.0
}

test "whatever the names and the width, nothing is cut or covered, and a long word stays whole" {
  set_time_limit(5m)
  (post, person, institute, is_one_word) = each(
    ("A", "B", "C", true),
    ("Spectroscopist", "Papadopoulos", "Northwestern", true),
    ("Strahlenschutzleitung", "Wolfeschlegelsteiner", "Rutherfordcentre", true),
    (
      "Trap operator (antiprotons) ".repeat(3),
      "Maria de los Angeles ".repeat(4),
      "La Plata",
      false,
    ),
    ("W".repeat(100), "M".repeat(100), "W".repeat(16), false),
  )
  play(() => {
    Cast { admin, leader, trap, .. } = Cast()
    retire(admin, trap)
    post_id = add_post(admin, post, 100, 100)
    person_id = add_person(admin, person, add_institute(admin, institute))
    for i, period in Period.all {
      at = if period is :evening { leader } else { post_id }
      admin.send(Server.shifts.hand_in(slot("2027-01-0{i + 1}", period, at), none, "", person_id))
      book_run(admin, slot("2027-01-1{2 * i}", period, at), person_id: person_id)
    }

    // Schedule has the points on a line under the post.
    (address, post_lines) = each(("/schedule/2027-01", 2.0), ("/months/2027-01", 1.0))
    tab = admin.open_tab(address)
    for width in List.filled_by(28, i => 390 + 35 * i) + [639, 640, 768, 769, 1_920, 3_840] {
      tab.resize(width, 900)
      expect not tab.overflows_horizontally(css("html, .data-table:has(.seat), .seats, .seats *"))
      seats = tab.bounding_boxes(css(".seat"))
      (posts, holders) =
        (tab.bounding_boxes(css(".seat > small")), tab.bounding_boxes(css(".seat > div")))
      expect posts.size == seats.size and holders.size == seats.size
      for i, seat in seats {
        expect fits_across(seat, width)
          and is_within(posts[i], seat)
          and is_within(holders[i], seat)
        expect not posts[i].overlaps(holders[i]) and (i == 0 or not seat.overlaps(seats[i - 1]))
      }

      expect tab.bounding_boxes(css(".seat button"))
        .all(it => it.height < 2.0 * line and it.width > it.height)
      if is_one_word {
        expect posts.all(it => it.height < post_lines * line)
        expect tab.bounding_boxes(css(".claimant > *")).all(it => it.height < line)
      }
    }
  })
}
