// The coordinator's queue of shifts that are waiting, and the bookings that are due.
import calls { Seen }
import extra/data_table { DataTable }
import widgets/toasts
import ../../src/bookings
import ../../src/review
import ../../src/shift_rows { ShiftRow, Version }
import ./booking_parts { BookingList }
import ./layout { Shell }
import ./return_form { ReturnDialog }
import ./shift_parts { PeriodLabel, ShiftWarning, label_of, terms_of, weekday_and_date }

// The shift that Return was chosen for, as its row showed it. If it had changed on the screen
// before then, `earlier` is the row's decision, since the dialog's own would miss that.
data Choice { row: ShiftRow, earlier: Seen<Version>? }

view ReviewScreen() at "/review" in Shell {
  live queue = await Server.review.queue()
  live waiting = await Server.review.waiting_count()
  live due = await Server.bookings.all_due()
  live columns = [
    data_table.column("person", "Served by", also_shows: ["institute"]),
    data_table.column("slot.day", "Shift"),
    data_table.column("post", "Post", filter: true, cell_class: "wrap", also_shows: ["note"]),
    data_table.column("version.points", "Points"),
    data_table.actions_column("Decision", width: 176),
  ]
  live table = data_table.table(@queue, it => it.version.id, @columns, selectable: true)
  live undisputed = @queue.filter(it => it.obstacle is none and it.rivals.is_empty())
  var returning: Choice? = none

  fn accept_selected() {
    ticked = @table.rows_when_selected().map(terms_of)
    @table.clear_selection()

    // allow(unchecked-edit): These are the rows as they were ticked, and not as they're shown now.
    await Server.review.accept_all(Seen.of(ticked))
    toasts.show("Accepted {ticked.size.with_noun("shift", "shifts")}.", kind: :success)
  }

  <title>"Review"</title>
  <header>
    <hgroup>
      <h1>"Review"</h1>
      <p>
        "{@waiting.with_noun("shift is", "shifts are")} waiting"
        if @undisputed.size < @queue.size {
          ", with a question over {@queue.size - @undisputed.size}"
        }
        "."
        if @queue.size < @waiting {
          " Someone has handed in so many that only their earliest are listed for now."
        }
      </p>
    </hgroup>
    if not @queue.is_empty() {
      <button
        class="primary"
        disabled={@table.selected.size == 0}
        on.click={await accept_selected()}
      >
        if @table.selected.size == 0 {
          "Accept selected"
        } else {
          "Accept {@table.selected.size} selected"
        }
      </button>
    }
  </header>
  <DataTable table={@table} label="Shifts that are waiting" empty="Nothing is waiting for you.">
    view cell(row, field) {
      match field {
        "person" => <div class="two-lines">
          <a href="/shifts/{row.version.id}">{row.person}</a>
          <small class="muted">{row.institute}</small>
        </div>
        "slot.day" => <div class="two-lines">
          {weekday_and_date(row.slot.day)}
          <small class="muted"><PeriodLabel period={row.slot.period}/></small>
        </div>
        "post" => <div class="remarks">
          {row.post}
          if not row.note.is_empty() { <p class="muted">"“{row.note}”"</p> }
          <ShiftWarning row={row}/>
        </div>
        "actions" => <Decision row={row} key={row.version.id} on.send_back={@returning = value}/>
        else => "{@table.cell_text(row, field)}"
      }
    }
  </DataTable>
  if not @due.is_empty() {
    <BookingList id="due" title="Bookings that are due" rows={@due} shows_person/>
  }
  if @returning is some(choice) {
    <Returning choice={choice} queue={@queue} on.close={@returning = none}/>
  }
}

// Other shifts can push this one off the table's page, or even out of the queue. It then stays as
// it was chosen, and the server refuses it if it has changed.
view Returning(choice: Choice, queue: [ShiftRow], on.close) {
  live row = queue.first_where(it => it.version.id == choice.row.version.id) else choice.row
  live decision = calls.deciding_on(@row.version)
  live seen = if choice.earlier is some(it) and it.value == @row.version {
    it
  } else {
    @decision.seen
  }

  <ReturnDialog row={@row} seen={@seen} on.close={on.close()}/>
}

view Decision(row: ShiftRow, on.send_back: Choice) {
  live decision = calls.deciding_on(row.version)
  live acceptance = calls.deciding_on(terms_of(row))
  var first_drawn = row.version
  live earlier = if row.version != @first_drawn { some(@decision.seen) } else { none }

  <div class="decision">
    <button
      class="small ghost"
      aria-label="Return {label_of(row)}"
      on.click={on.send_back(Choice { row, earlier: @earlier })}
    >
      "Return"
    </button>
    <button
      class="small"
      aria-label="Accept {label_of(row)}"
      disabled={row.obstacle is not none}
      on.click={await Server.review.accept(@acceptance.seen)}
    >
      "Accept"
    </button>
  </div>
}
