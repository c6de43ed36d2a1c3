// A small collaboration for scenes, which start on 2027-03-01 at 10:00 in Geneva.
import calls { Seen }
import server/scenarios { TestClient, move_clock }
import ../share/membership { day }
import ../share/shift { Period, Slot }
import ./account { signed_in }
import ./accounts { let_in }
import ./institutes { add_institute }
import ./posts { add_post }
import ./roster { add_person }
import ./shift_rows { ShiftRow, Terms, Version }
import ./shifts
import ./review

// Ann has been at Bern since 2026, and Bo at Oslo. A shift as leader is worth 10 points, or 15 at
// night, and one as operator 6 or 9. The fields that aren't clients are ids.
pub data Cast {
  admin: TestClient,
  ann: TestClient,
  bo: TestClient,
  ann_id: Text,
  bo_id: Text,
  bern: Text,
  oslo: Text,
  leader: Text,
  operator: Text,
}

pub fn Cast.new() -> Cast {
  admin = signed_in("admin")
  (bern, oslo) = (add_institute(admin, "Bern"), add_institute(admin, "Oslo"))
  (leader, operator) = (add_post(admin, "Leader", 10, 5), add_post(admin, "Operator", 6, 3))
  (ann_id, bo_id) = (add_person(admin, "Ann", bern), add_person(admin, "Bo", oslo))
  (ann, bo) = (let_in(admin, "ann", ann_id), let_in(admin, "bo", bo_id))
  Cast { admin, ann, bo, ann_id, bo_id, bern, oslo, leader, operator }
}

// Three equal institutes, added in this order, on 2027-01-09 at 10:00 in Geneva. Ann has been at
// Bern since 2020, Bo at Oslo and Cy at Pisa. A shift as leader is worth 10 points, or 15 at night.
pub data Equals {
  admin: TestClient,
  ann: TestClient,
  bo: TestClient,
  cy: TestClient,
  ann_id: Text,
  bo_id: Text,
  cy_id: Text,
  bern: Text,
  pisa: Text,
  leader: Text,
}

pub fn Equals.new() -> Equals {
  move_clock(24h * -51)
  admin = signed_in("admin")
  expect admin.send(Server.account.me()).today == day("2027-01-09")
  homes = ["Bern", "Oslo", "Pisa"].map(name => add_institute(admin, name))
  ann_id = add_person(admin, "Ann", homes[0], "2020-01-01")
  bo_id = add_person(admin, "Bo", homes[1], "2020-01-01")
  cy_id = add_person(admin, "Cy", homes[2], "2020-01-01")
  Equals {
    admin,
    ann: let_in(admin, "ann", ann_id),
    bo: let_in(admin, "bo", bo_id),
    cy: let_in(admin, "cy", cy_id),
    ann_id,
    bo_id,
    cy_id,
    bern: homes[0],
    pisa: homes[2],
    leader: add_post(admin, "Leader", 10, 5),
  }
}

pub fn slot(date: Str, period: Period, post_id: Str) -> Slot {
  Slot { day: day(date), period, post_id }
}

// Hands in one shift, and returns it as the researcher then sees it.
pub fn hand_in(researcher: TestClient, served: Slot, note: Str = "") -> Seen<Version> {
  researcher.send(Server.shifts.hand_in(served, none, note))
  Seen.of(shift_at(researcher, served).version)
}

// Takes a fresh look at a shift, in order to accept it.
pub fn look_at(coordinator: TestClient, shift: Seen<Version>) -> Seen<Terms> {
  Seen.of(coordinator.send(Server.shifts.one(shift.value.id)).row.terms)
}

// Hands in one shift, and has it accepted.
pub fn serve(coordinator: TestClient, researcher: TestClient, served: Slot) {
  coordinator.send(Server.review.accept(look_at(coordinator, hand_in(researcher, served))))
}

pub fn shift_at(researcher: TestClient, served: Slot) -> ShiftRow {
  researcher.send(Server.shifts.mine()).first_where(row => row.slot == served)
    else panic("not listed")
}
