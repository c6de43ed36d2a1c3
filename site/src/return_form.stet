// The dialog where a coordinator says why a shift is going back.
import calls { Seen }
import widgets/dialog
import ../../src/review
import ../../src/shift_rows { ShiftRow, Version }
import ./layout { FormButtons }
import ./shift_parts { label_of }

pub view ReturnDialog(row: ShiftRow, seen: Seen<Version>, on.close) {
  <dialog.Dialog aria-label="Return this shift" on.close={on.close()}>
    <h2>"Return {label_of(row)}?"</h2>
    <div class="remarks">
      <p>"{row.post}, {row.version.points.with_noun("point", "points")}"</p>
      if not row.note.is_empty() { <p class="muted">"“{row.note}”"</p> }
    </div>
    // allow(unchecked-edit): The reason starts from a suggestion, and `seen` checks the shift.
    <form
      on.submit={
        await Server.review.send_back(seen, form)
        on.close()
      }
    >
      if row.status is :accepted {
        <p class="alert warning">
          "This takes {row.version.points} points back from {row.institute}, and changes that month's shares."
        </p>
      }
      <label>
        "Reason"
        <textarea name="reason" rows="3" value={row.obstacle else ""} required autofocus></textarea>
      </label>
      <FormButtons accept="Return it" on.cancel={on.close()}/>
    </form>
  </dialog.Dialog>
}
