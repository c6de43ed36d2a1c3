// Lists of bookings, from which they're handed in and cancelled.
import extra/data_table { Query }
import widgets/dialog
import widgets/toasts
import ../../src/booking_rows { BookingRow, Stage }
import ../../src/bookings
import ./slot_parts { PeriodLabel, weekday_and_date }

table stage_label(stage: Stage) -> Str {
  :coming    => "Booked"
  :due       => "Due"
  :past      => "Past"
  :cancelled => "Cancelled"
}

pub view StageBadge(stage: Stage) {
  <span class="badge" class.primary={stage is :coming} class.warning={stage is :due}>
    {stage_label(stage)}
  </span>
}

fn label_of(row: BookingRow) -> Text { "{row.person}'s booking for the {row.slot.when()}" }

pub fn hand_in(rows: List<BookingRow>) {
  await Server.bookings.hand_in(rows.map(it => it.id))
  toasts.show("Handed in {rows.size.with_noun("shift", "shifts")}.", kind: :success)
}

pub fn cancel(rows: List<BookingRow>) {
  if await confirm_cancelling(rows) { await Server.bookings.cancel(rows.map(it => it.id)) }
}

fn confirm_cancelling(rows: List<BookingRow>) -> Bool {
  what = if rows is [only] { label_of(only) } else { "{rows.size} bookings" }
  detail = if rows.any(it => it.stage is :due) {
    "Cancel a booking that's due only if its shift wasn't served."
  } else {
    "This frees the seat, and changes no shift that was handed in."
  }

  await dialog.confirm(
    "Cancel {what}?",
    detail: detail,
    accept: "Yes, cancel",
    decline: "No, keep",
    is_destructive: true,
  )
}

// One person's bookings that are due, and those that haven't ended.
pub view OpenBookings(rows: [BookingRow]) {
  live due = rows.filter(it => it.stage is :due)
  live coming = rows.filter(it => it.stage is :coming)

  if not @due.is_empty() {
    <BookingList id="due" title="Due to be handed in" rows={@due}/>
  }
  if not @coming.is_empty() { <BookingList id="coming" title="Coming" rows={@coming}/> }
}

pub view BookingList(title: Str, rows: List<BookingRow>, shows_person: Bool = false, ...section) {
  var query = Query { page_size: 50 }
  live columns = [
    data_table.column("slot.day", "Date"),
    data_table.column("slot.period", "Shift"),
    data_table.column("person", "Booked", hidden: not shows_person),
    data_table.column("post", "Post", cell_class: "wrap"),
    data_table.column("points", "Points"),
    data_table.actions_column("Actions", width: 176),
  ]
  live table = data_table.table(
    rows,
    it => it.id,
    @columns,
    @query,
    selectable: true,
    on.query: @query = value,
  )
  live ticked = @table.selected_rows().filter(it => it.stage is not :cancelled)
  var asked_id: Text? = none
  live asked = rows.first_where(it => it.id == @asked_id)

  // A question that a row asked would go when other bookings pushed it onto another page.
  task ask_to_cancel {
    run while @asked is not none

    // allow(stops-itself): This runs only as the task ends, however it does.
    on_exit(() => { @asked_id = none })
    row = @asked else return
    if await confirm_cancelling([row]) { cancel_one(row.id) }
  }

  action cancel_one(id: Text) {
    skip if running for id

    await Server.bookings.cancel([id])
  }

  <section ...>
    <header>
      <h2>{title}</h2>
      <div class="row">
        <button class="ghost" disabled={@ticked.is_empty()} on.click={await cancel(@ticked)}>
          "Cancel selected"
        </button>
        if rows.any(it => it.stage is :due) {
          <button disabled={@ticked.is_empty()} on.click={await hand_in(@ticked)}>
            "Hand in selected"
          </button>
        }
      </div>
    </header>
    <data_table.Table table={@table} label={title}>
      view cell(row, field) {
        match field {
          "slot.day" => <a href="/bookings/{row.id}">{weekday_and_date(row.slot.day)}</a>
          "slot.period" => <PeriodLabel period={row.slot.period}/>
          "actions" => <RowActions row={row} key={row.id} on.cancel={@asked_id = row.id}/>
          else => "{@table.cell_text(row, field)}"
        }
      }
    </data_table.Table>
    if @table.page_count > 1 { <data_table.Footer table={@table}/> }
  </section>
}

view RowActions(row: BookingRow, on.cancel) {
  <div class="decision">
    if row.stage is :past | :cancelled { <StageBadge stage={row.stage}/> }
    if row.may_cancel {
      <button class="small ghost" aria-label="Cancel {label_of(row)}" on.click={on.cancel()}>
        "Cancel"
      </button>
    } else if row.stage is :coming {
      <small class="muted">"Ask a coordinator to cancel"</small>
    }
    if row.stage is :due {
      <button class="small" aria-label="Hand in {label_of(row)}" on.click={await hand_in([row])}>
        "Hand in"
      </button>
    }
  </div>
}
