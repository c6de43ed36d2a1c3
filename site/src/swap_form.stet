// The dialog where a coordinator swaps a booking with a colleague's.
import router
import widgets/combobox { Combobox, Option }
import widgets/dialog
import widgets/toasts
import ../../src/booking_rows { BookingRow }
import ../../src/bookings
import ../../src/roster
import ./people_parts { people_named }
import ./slot_parts { weekday_and_date }

fn seat_of(row: BookingRow) -> Text { "{row.post} on the {row.slot.when()}" }

pub view SwapDialog(row: BookingRow, on.close) {
  live everyone = Server.roster.list()
  var name = ""
  live matches = people_named((@everyone else []).filter(it => it.id != row.person_id), @name)

  // This is the booking as it was picked. If it then goes, the server refuses it and says why.
  var chosen: BookingRow? = none

  fn set_name(text: Str) {
    if text != @name { @chosen = none }
    @name = text
  }

  fn swap() {
    other = copy (@chosen else return)
    outcome = "{row.person} now has {seat_of(other)}, and {other.person} has {seat_of(row)}."
    id = await Server.bookings.swap(row.id, other.id)
    toasts.show("Swapped. {outcome}", kind: :success)
    router.replace("/bookings/{id}")
  }

  <dialog.Dialog aria-label="Swap this booking" on.close={on.close()}>
    <h2>"Swap {row.person}'s booking"</h2>
    <form data-never-store="" on.submit={await swap()}>
      <label>
        "Colleague"
        <Combobox
          text={@name}
          options={@matches}
          mode={:auto_highlight}
          autofocus
          on.input={set_name(value)}
          on.pick={set_name(value.label)}
        >
          view row(option) { {option.label} }
        </Combobox>
      </label>
      if @matches.first_where(it => it.label == @name) is some(colleague) {
        <BookingField colleague={colleague} chosen={edit @chosen} key={colleague.value}/>
      }
      if @chosen is some(other) {
        <div class="alert trade" role="status">
          <p><strong>{row.person}</strong> " takes {seat_of(other)}."</p>
          <p><strong>{other.person}</strong> " takes {seat_of(row)}."</p>
        </div>
      }
      <footer>
        <button type="button" on.click={on.close()}>"Cancel"</button>
        <button class="primary" disabled={@chosen is none}>"Confirm swap"</button>
      </footer>
    </form>
  </dialog.Dialog>
}

view BookingField(colleague: Option, edit chosen: BookingRow?) {
  live open = Server.bookings.open(colleague.value)
  live coming = (@open else []).filter(it => it.stage is :coming)
  live choices = if @chosen is some(picked) and not @coming.any(it => it.id == picked.id) {
    @coming + [picked]
  } else {
    @coming
  }

  if not @choices.is_empty() {
    <label>
      "Their booking"
      <select
        value={@chosen?.id else ""}
        on.change={@chosen = @choices.first_where(it => it.id == value)}
      >
        <option value="">"Choose one"</option>
        for choice in @choices {
          <option value={choice.id}>
            "{weekday_and_date(choice.slot.day)}, {choice.slot.period.name}, {choice.post}"
          </option>
        }
      </select>
    </label>
  } else if @open is not none {
    <p class="muted">"{colleague.label} has no coming bookings."</p>
  }
}
