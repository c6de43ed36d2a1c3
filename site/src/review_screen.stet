// The coordinator's queue of shifts that are waiting, and the bookings that are due.
import calls { Seen }
import extra/data_table { DataTable }
import widgets/toasts
import ../../src/bookings
import ../../src/review
import ../../src/shift_rows { ShiftRow, Version }
import ./booking_parts { BookingList }
import ./layout { Shell }
import ./return_form { ReturnDialog }
import ./shift_parts { ShiftWarning, label_of, terms_of }
import ./slot_parts { PeriodLabel, weekday_and_date }

view ReviewScreen() at "/review" in Shell {
  live queue = await Server.review.queue()
  live waiting = await Server.review.waiting_count()
  live due = await Server.bookings.all_due()
  live columns = [
    data_table.column("person", "Served by", also_shows: ["institute"]),
    data_table.column("slot.day", "Shift"),
    data_table.column("post", "Post", filter: true, cell_class: "wrap", also_shows: ["note"]),
    data_table.column("version.points", "Points"),
    data_table.actions_column("Decision", width: 176),
  ]
  live table = data_table.table(@queue, it => it.version.id, @columns, selectable: true)
  live undisputed = @queue.filter(it => it.obstacle is none and it.rivals.is_empty())
  var to_return: ShiftToReturn? = none

  fn accept_selected() {
    ticked = @table.rows_when_selected().map(terms_of)
    @table.clear_selection()

    // allow(unchecked-edit): These are the rows as they were ticked, and not as they're shown now.
    await Server.review.accept_all(Seen.of(ticked))
    toasts.show("Accepted {ticked.size.with_noun("shift", "shifts")}.", kind: :success)
  }

  <title>"Review"</title>
  <header>
    <hgroup>
      <h1>"Review"</h1>
      <p>
        "{@waiting.with_noun("shift is", "shifts are")} waiting"
        if @undisputed.size < @queue.size {
          ", with a question over {@queue.size - @undisputed.size}"
        }
        "."
        if @queue.size < @waiting {
          " Someone has handed in so many that only their earliest are listed for now."
        }
      </p>
    </hgroup>
    if not @queue.is_empty() {
      <button
        class="primary"
        disabled={@table.selected.size == 0}
        on.click={await accept_selected()}
      >
        if @table.selected.size == 0 {
          "Accept selected"
        } else {
          "Accept {@table.selected.size} selected"
        }
      </button>
    }
  </header>
  <DataTable table={@table} label="Shifts that are waiting" empty="Nothing is waiting for you.">
    view cell(row, field) {
      match field {
        "person" => <div class="two-lines">
          <a href="/shifts/{row.version.id}">{row.person}</a>
          <small class="muted">{row.institute}</small>
        </div>
        "slot.day" => <div class="two-lines">
          {weekday_and_date(row.slot.day)}
          <small class="muted"><PeriodLabel period={row.slot.period}/></small>
        </div>
        "post" => <div class="remarks">
          {row.post}
          if not row.note.is_empty() { <p class="muted">"“{row.note}”"</p> }
          <ShiftWarning row={row}/>
        </div>
        "actions" => <RowButtons row={row} key={row.version.id} on.send_back={@to_return = value}/>
        else => "{@table.cell_text(row, field)}"
      }
    }
  </DataTable>
  if not @due.is_empty() {
    <BookingList id="due" title="Bookings that are due" rows={@due} shows_person/>
  }
  if @to_return is some(chosen) {
    <ReturnFromQueue chosen={chosen} queue={@queue} on.close={@to_return = none}/>
  }
}

// ## Deciding
// A coordinator may not notice that a shift has changed on their screen, so `calls.deciding_on`
// stops their next press once. It only sees the changes that come while its own view is drawn.
// Return spans two views, since the row may leave the table's page while the dialog is open. So the
// row watches for a change until Return is pressed, and the dialog watches from then on.

// What a row hands over when its Return is pressed.
data ShiftToReturn {
  row: ShiftRow,

  // The row's own Seen, if it saw the shift change. Sending this is what stops the first press.
  seen_after_change: Seen<Version>?,
}

view RowButtons(row: ShiftRow, on.send_back: ShiftToReturn) {
  live decision = calls.deciding_on(row.version)
  live acceptance = calls.deciding_on(terms_of(row))

  // A var keeps its first value, so this is the version that the row appeared with.
  var first_version = row.version
  live has_changed = row.version != @first_version

  fn send_back() {
    seen_after_change = if @has_changed { some(@decision.seen) } else { none }
    on.send_back(ShiftToReturn { row, seen_after_change })
  }

  <div class="decision">
    <button class="small ghost" aria-label="Return {label_of(row)}" on.click={send_back()}>
      "Return"
    </button>
    <button
      class="small"
      aria-label="Accept {label_of(row)}"
      disabled={row.obstacle is not none}
      on.click={await Server.review.accept(@acceptance.seen)}
    >
      "Accept"
    </button>
  </div>
}

view ReturnFromQueue(chosen: ShiftToReturn, queue: [ShiftRow], on.close) {
  // It shows the shift as it is now. One that has left the queue is shown as it was chosen, and the
  // server refuses it if it has changed.
  live row = queue.first_where(it => it.version.id == chosen.row.version.id) else chosen.row
  live decision = calls.deciding_on(@row.version)

  // The row's Seen only serves until the shift changes again.
  live seen = if chosen.seen_after_change is some(it) and it.value == @row.version {
    it
  } else {
    @decision.seen
  }

  <ReturnDialog row={@row} seen={@seen} on.close={on.close()}/>
}
