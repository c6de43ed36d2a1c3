// The coordinator's queue of shifts that are waiting, and the bookings that are due.
import calls { Seen }
import extra/data_table { DataTable }
import widgets/toasts
import ../../src/bookings
import ../../src/review
import ../../src/shift_rows { ShiftRow }
import ./booking_parts { BookingList }
import ./layout { Shell }
import ./return_form { ReturnDialog }
import ./shift_parts { PeriodLabel, ShiftWarning, label_of, weekday_and_date }

view ReviewScreen() at "/review" in Shell {
  live queue = await Server.review.queue()
  live waiting = await Server.review.waiting_count()
  live due = await Server.bookings.all_due()
  live columns = [
    data_table.column("person", "Served by", also_shows: ["institute"]),
    data_table.column("slot.day", "Shift"),
    data_table.column("post", "Post", filter: true, cell_class: "wrap", also_shows: ["remark"]),
    data_table.column("version.points", "Points"),
    data_table.actions_column("Decision", width: 176),
  ]
  live table = data_table.table(@queue, it => it.version.id, @columns, selectable: true)
  live undisputed = @queue.filter(it => it.obstacle is none and it.rivals.is_empty())

  fn accept_selected() {
    ticked = @table.rows_when_selected().map(it => it.terms)
    @table.clear_selection()

    // allow(unchecked-edit): These are the rows as they were ticked, and not as they're shown now.
    await Server.review.accept_all(Seen.of(ticked))
    toasts.show("Accepted {ticked.size.with_noun("shift", "shifts")}.", kind: :success)
  }

  <title>"Review"</title>
  <header>
    <hgroup>
      <h1>"Review"</h1>
      <p>
        "{@waiting.with_noun("shift is", "shifts are")} waiting"
        if @undisputed.size < @queue.size {
          ", with a question over {@queue.size - @undisputed.size}"
        }
        "."
        if @queue.size < @waiting {
          " Someone has handed in so many that only their earliest are listed for now."
        }
      </p>
    </hgroup>
    if not @queue.is_empty() {
      <button
        class="primary"
        disabled={@table.selected.size == 0}
        on.click={await accept_selected()}
      >
        if @table.selected.size == 0 {
          "Accept selected"
        } else {
          "Accept {@table.selected.size} selected"
        }
      </button>
    }
  </header>
  <DataTable table={@table} label="Shifts that are waiting" empty="Nothing is waiting for you.">
    view cell(row, field) {
      match field {
        "person" => <div class="two-lines">
          <a href="/shifts/{row.version.id}">{row.person}</a>
          <small class="muted">{row.institute}</small>
        </div>
        "slot.day" => <div class="two-lines">
          {weekday_and_date(row.slot.day)}
          <small class="muted"><PeriodLabel period={row.slot.period}/></small>
        </div>
        "post" => <div class="remarks">
          {row.post}
          if not row.remark.is_empty() { <p class="muted">"“{row.remark}”"</p> }
          <ShiftWarning row={row}/>
        </div>
        "actions" => <Decision row={row} key={row.version.id}/>
        else => "{@table.cell_text(row, field)}"
      }
    }
  </DataTable>
  if not @due.is_empty() {
    <BookingList id="due" title="Bookings that are due" rows={@due} shows_person/>
  }
}

view Decision(row: ShiftRow) {
  live decision = calls.deciding_on(row.version)
  live acceptance = calls.deciding_on(row.terms)
  var is_returning = false

  <div class="decision">
    <button class="small ghost" aria-label="Return {label_of(row)}" on.click={@is_returning = true}>
      "Return"
    </button>
    <button
      class="small"
      aria-label="Accept {label_of(row)}"
      disabled={row.obstacle is not none}
      on.click={await Server.review.accept(@acceptance.seen)}
    >
      "Accept"
    </button>
  </div>
  if @is_returning {
    <ReturnDialog row={row} seen={@decision.seen} on.close={@is_returning = false}/>
  }
}
