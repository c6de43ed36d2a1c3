// Why a shift can't be credited, in the words that refuse it and that its row shows.
import ../share/shift { day_in_words }
import ./state { Shift, State }

// Says why a shift that isn't accepted couldn't be.
pub fn obstacle_to(db: State, shift: Shift) -> Text? {
  if not db.was_member(shift.person_id, shift.slot.day) {
    name = db.person(shift.person_id).name
    return "By the roster, {name} wasn't a member of any institute on {day_in_words(shift.slot.day)}."
  }

  if db.shifts.find(it => it.accepted, shift.slot.key()) is some((_, credited)) {
    (name, post) = (db.person(credited.person_id).name, db.post(shift.slot.post_id).name)
    return "{name} is already credited as {post} for the {shift.slot.when()}."
  }

  none
}
