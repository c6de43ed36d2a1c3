// The small collaboration that scenes start with, and the steps that many of them take.
import calls { Seen }
import time
import server/scenarios { TestClient, move_clock }
import ../share/membership { day }
import ../share/shift { Period, Slot }
import ./account { signed_in }
import ./accounts { let_in }
import ./institutes { add_institute }
import ./posts { add_post }
import ./roster { add_person }
import ./shift_rows { ShiftRow, Terms, Version }
import ./shifts
import ./review

// Bern, Oslo and Pisa were added in that order. Ann is at Bern, Bo at Oslo and Cy at Pisa, all
// since 2020. Leader is worth 10 points, or 15 at night, and Trap 8 or 12. The admin isn't on the
// roster. The fields that aren't clients are ids.
pub data Cast {
  admin: TestClient,
  ann: TestClient,
  bo: TestClient,
  cy: TestClient,
  ann_id: Text,
  bo_id: Text,
  cy_id: Text,
  bern: Text,
  oslo: Text,
  pisa: Text,
  leader: Text,
  trap: Text,
}

const scenes_start_on = "2027-03-01"

// Call this first in a scene. It sets the clock to 09:00 UTC on `today`, which in winter is 10:00
// in Geneva.
pub fn Cast.new(today: Str = "2027-01-09") -> Cast {
  move_clock(24h * time.days_between(day(scenes_start_on), day(today)))
  admin = signed_in("admin")
  expect admin.send(Server.account.me()).today == day(today)
  homes = ["Bern", "Oslo", "Pisa"].map(name => add_institute(admin, name))
  ann_id = add_person(admin, "Ann", homes[0], "2020-01-01")
  bo_id = add_person(admin, "Bo", homes[1], "2020-01-01")
  cy_id = add_person(admin, "Cy", homes[2], "2020-01-01")
  Cast {
    admin,
    ann: let_in(admin, "ann", ann_id),
    bo: let_in(admin, "bo", bo_id),
    cy: let_in(admin, "cy", cy_id),
    ann_id,
    bo_id,
    cy_id,
    bern: homes[0],
    oslo: homes[1],
    pisa: homes[2],
    leader: add_post(admin, "Leader", 10, 5),
    trap: add_post(admin, "Trap", 8, 4),
  }
}

pub fn slot(date: Str, period: Period, post_id: Str) -> Slot {
  Slot { day: day(date), period, post_id }
}

// Hands in one shift, and returns it as the researcher then sees it.
pub fn hand_in(researcher: TestClient, served: Slot, note: Str = "") -> Seen<Version> {
  researcher.send(Server.shifts.hand_in(served, none, note))
  Seen.of(shift_at(researcher, served).version)
}

// Takes a fresh look at a shift, in order to accept it.
pub fn look_at(coordinator: TestClient, shift: Seen<Version>) -> Seen<Terms> {
  Seen.of(terms_of(coordinator.send(Server.shifts.one(shift.value.id)).row))
}

// Hands in one shift, and has it accepted.
pub fn serve(coordinator: TestClient, researcher: TestClient, served: Slot) {
  coordinator.send(Server.review.accept(look_at(coordinator, hand_in(researcher, served))))
}

pub fn shift_at(researcher: TestClient, served: Slot) -> ShiftRow {
  researcher.send(Server.shifts.mine()).first_where(row => row.slot == served)
    else panic("not listed")
}

// What the page sends back to accept this shift.
pub fn terms_of(row: ShiftRow) -> Terms {
  Terms { version: row.version, institute_id: row.institute_id, rival_ids: row.rival_ids }
}
