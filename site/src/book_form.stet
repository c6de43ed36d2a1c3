// The dialog that books a shift.
import widgets/dialog
import widgets/toasts
import ../../share/shift { Slot }
import ../../src/account { Me }
import ../../src/bookings
import ../../src/posts { Post }
import ./layout { FormButtons }
import ./slot_fields { DaysInARowFields }

// `seat` is what the fields start with.
pub view BookDialog(me: Me, all_posts: [Post], seat: Slot, on.close) {
  <dialog.Dialog aria-label="Book a shift" on.close={on.close()}>
    <h2>"Book a shift"</h2>
    // allow(unchecked-edit): The fields start from an empty seat, and nothing is replaced.
    <form
      on.submit={
        await Server.bookings.book(form)
        toasts.show("Booked. Hand it in once it has ended.", kind: :success)
        on.close()
      }
    >
      <DaysInARowFields me={me} person_label="Person" all_posts={all_posts} suggested={seat}/>
      <FormButtons accept="Book" on.cancel={on.close()}/>
    </form>
  </dialog.Dialog>
}
