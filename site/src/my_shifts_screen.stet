// A researcher's own shifts and bookings.
import calls
import icons { Icon }
import extra/data_table { DataTable, FilterOption }
import ../../src/account
import ../../src/bookings
import ../../src/posts { Post }
import ../../src/shift_rows { ShiftRow }
import ../../src/shifts
import ../../src/state { Status }
import ./booking_parts { OpenBookings }
import ./hand_in_form { CorrectDialog, HandInDialog }
import ./layout { Shell }
import ./shift_parts { ShiftWarning, StatusBadge, label_of, status_label }
import ./slot_parts { PeriodLabel, weekday_and_date }

view MyShiftsScreen() at "/shifts" in Shell {
  live me = await Server.account.me()
  live rows = await Server.shifts.mine()
  live booked = await Server.bookings.open()
  live all_posts = await Server.posts.list()
  live suggested = await Server.shifts.suggestion()
  var is_handing_in = false

  <title>"My shifts"</title>
  <header>
    <hgroup>
      <h1>"My shifts"</h1>
      <p>"Hand in each shift once it has ended. It counts when a run coordinator accepts it."</p>
    </hgroup>
    <div class="row">
      if @me.person_id is some(id) {
        <a class="button ghost" href="/roster/{id}/bookings">"All bookings"</a>
      }
      <button class="primary" disabled={@suggested is none} on.click={@is_handing_in = true}>
        <Icon name={icons.plus}/>"Hand in a shift"
      </button>
    </div>
  </header>
  if @suggested is none {
    <p class="alert">"A run coordinator has to add a post first."</p>
  }
  for row in @rows if row.status is :returned key row.version.id {
    <ReturnedShift row={row} all_posts={@all_posts}/>
  }
  if @me.person_id is none {
    <p class="empty">
      <span>
        "Your account isn't "
        <a href="/accounts">"matched to the roster"</a>
        ", so you can only hand in other people's shifts."
      </span>
    </p>
  } else {
    <Totals rows={@rows} year={@me.today.year}/>
    <OpenBookings rows={@booked}/>
    <section>
      <h2>"Handed in"</h2>
      <ShiftTable rows={@rows}/>
    </section>
  }
  if @is_handing_in and @suggested is some(slot) {
    <HandInDialog
      me={@me}
      all_posts={@all_posts}
      suggested={slot}
      on.close={@is_handing_in = false}
    />
  }
}

view Totals(rows: [ShiftRow], year: Int) {
  live accepted = rows.filter(it => it.status is :accepted and it.slot.day.year == year)
  live waiting = rows.filter(it => it.status is :waiting)

  <dl class="stats">
    <div>
      <dt>"Points in {year}"</dt><dd>{@accepted.sum(it => it.version.points).with_commas()}</dd>
    </div>
    <div><dt>"Shifts in {year}"</dt><dd>"{@accepted.size}"</dd></div>
    <div>
      <dt>"Nights among them"</dt><dd>"{@accepted.count(it => it.slot.period is :night)}"</dd>
    </div>
    <div>
      <dt>"Points waiting"</dt><dd>{@waiting.sum(it => it.version.points).with_commas()}</dd>
    </div>
  </dl>
}

view ReturnedShift(row: ShiftRow, all_posts: [Post]) {
  live decision = calls.deciding_on(row.version)
  var is_correcting = false

  <div class="card returned-shift">
    <div>
      <a href="/shifts/{row.version.id}">"Your {row.slot.when()} was returned"</a>
      if row.reason is some(reason) { <p>{reason}</p> }
    </div>
    <button class="small" aria-label="Correct {label_of(row)}" on.click={@is_correcting = true}>
      "Correct"
    </button>
    <button
      class="small ghost"
      aria-label="Withdraw {label_of(row)}"
      on.click={await Server.shifts.withdraw(@decision.seen)}
    >
      "Withdraw"
    </button>
  </div>
  if @is_correcting {
    <CorrectDialog
      row={row}
      seen={@decision.seen}
      all_posts={all_posts}
      on.close={@is_correcting = false}
    />
  }
}

view ShiftTable(rows: List<ShiftRow>) {
  live statuses = Status.all.map(it => FilterOption { value: it.name, label: status_label(it) })
  live columns = [
    data_table.column("slot.day", "Date"),
    data_table.column("slot.period", "Shift"),
    data_table.column("post", "Post", filter: true),
    data_table.column("institute", "For"),
    data_table.column("status", "Status", options: @statuses, cell_class: "wrap"),
    data_table.column("version.points", "Points"),
  ]
  live table = data_table.table(rows, it => it.version.id, @columns)

  <DataTable table={@table} label="My shifts" empty="You haven't handed in any shifts yet.">
    view cell(row, field) {
      match field {
        "slot.day" => <a class="row-link" href="/shifts/{row.version.id}">
          {weekday_and_date(row.slot.day)}
        </a>
        "slot.period" => <PeriodLabel period={row.slot.period}/>
        "status" => <div class="remarks">
          <StatusBadge status={row.status}/><ShiftWarning row={row}/>
        </div>
        "version.points" => if row.status is :accepted | :waiting {
          <span class.muted={row.status is :waiting}>"{row.version.points}"</span>
        }
        else => "{@table.cell_text(row, field)}"
      }
    }
  </DataTable>
}
