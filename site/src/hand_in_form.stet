// The dialogs that hand in a shift and correct one.
import calls { Seen }
import widgets/dialog
import widgets/toasts
import ../../share/membership { Day }
import ../../share/shift { Slot }
import ../../src/account { Me }
import ../../src/posts { Post }
import ../../src/shift_rows { ShiftRow, Version }
import ../../src/shifts
import ../../src/state { Remark }
import ./layout { FormButtons }
import ./slot_fields { DayField, DaysInARowFields, SlotFields }

// `suggested` is what the fields start with.
pub view HandInDialog(me: Me, all_posts: [Post], suggested: Slot, on.close) {
  <dialog.Dialog aria-label="Hand in a shift" on.close={on.close()}>
    <h2>"Which shift was served?"</h2>
    // allow(unchecked-edit): The fields start from a suggestion, and nothing is replaced.
    <form
      on.submit={
        await Server.shifts.hand_in(form)
        toasts.show("Handed in. A run coordinator will look at it.", kind: :success)
        on.close()
      }
    >
      <DaysInARowFields
        me={me}
        person_label="Served by"
        all_posts={all_posts}
        suggested={suggested}
      />
      <NoteField/>
      <FormButtons accept="Hand in" on.cancel={on.close()}/>
    </form>
  </dialog.Dialog>
}

pub view CorrectDialog(row: ShiftRow, seen: Seen<Version>, all_posts: [Post], on.close) {
  live choices = all_posts.filter(it => not it.details.is_retired or it.id == row.slot.post_id)
  var typed_day: Day? = none

  // A form would give the mutation none for a note that's cleared, which would keep the old one.
  fn save(slot: Slot, note: Remark) { await Server.shifts.correct(seen, slot, note) }

  <dialog.Dialog aria-label="Correct this shift" on.close={on.close()}>
    <h2>"Correct this shift"</h2>
    if row.reason is some(reason) { <p class="alert warning">"Returned: {reason}"</p> }
    // allow(unchecked-edit): `seen` has the call refused if the shift has changed.
    <form
      on.submit={
        await save(form)
        on.close()
      }
    >
      <DayField day={row.slot.day} on.typed={@typed_day = Day.of(value)}/>
      <SlotFields slot={row.slot} choices={@choices} day={@typed_day else row.slot.day}/>
      <NoteField note={row.note}/>
      <FormButtons accept="Hand in again" on.cancel={on.close()}/>
    </form>
  </dialog.Dialog>
}

view NoteField(note: Str = "") {
  <label>
    "Note"
    <textarea name="note" aria-label="Note" rows="2" value={note}></textarea>
    <small>"Optional. Only coordinators and whoever served it can read this."</small>
  </label>
}
