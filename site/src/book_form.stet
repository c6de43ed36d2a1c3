// The dialog that books a shift.
import time { Date }
import widgets/dialog
import widgets/toasts
import ../../share/membership { Day }
import ../../share/shift { Slot }
import ../../src/account { Me }
import ../../src/bookings
import ../../src/posts { Post }
import ./layout { FormButtons }
import ./people_parts { PersonField }
import ./slot_fields { DayFields, SlotFields }

// `seat` is what the fields start with.
pub view BookDialog(me: Me, all_posts: [Post], seat: Slot, on.close) {
  var typed_day: Day? = none
  var last_day: Date? = none

  <dialog.Dialog aria-label="Book a shift" on.close={on.close()}>
    <h2>"Book a shift"</h2>
    // allow(unchecked-edit): The fields start from an empty seat, and nothing is replaced.
    <form
      on.submit={
        await Server.bookings.book(form)
        toasts.show("Booked. Hand it in once it has ended.", kind: :success)
        on.close()
      }
    >
      if me.is_coordinator {
        <PersonField label="Person" is_required={me.person_id is none}/>
      }
      <DayFields
        day={seat.day}
        on.first={@typed_day = Day.of(value)}
        on.last={@last_day = Date.parse(value)}
      />
      <SlotFields
        slot={seat}
        choices={all_posts.filter(it => not it.details.is_retired)}
        day={@typed_day else seat.day}
        last_day={@last_day}
      />
      <FormButtons accept="Book" on.cancel={on.close()}/>
    </form>
  </dialog.Dialog>
}
