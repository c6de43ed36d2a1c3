// A daily limit on a researcher's changes to shifts and bookings, since their history is never
// erased.
import calls
import server/backend { Tx }
import ./access
import ./control_room
import ./state { State, max_changes_per_day }

// Counts these changes toward today's. If the mutation then fails, this is undone with the rest.
pub fn spend(edit db: State, tx: Tx, count: Size) {
  if access.author(db, tx).is_coordinator { return }

  today = control_room.today(tx.now)
  total = db.changes_by(tx.user_id, today) + count
  if total > max_changes_per_day {
    fail calls.invalid(
      "That would pass your limit of {max_changes_per_day} changes to shifts and bookings in a day. Try tomorrow, or ask a coordinator."
    )
  }

  db.change_counts.put((tx.user_id, today), total)
}
