// A month's shifts, with a row for each day. An empty seat can be handed in from here.
import locale
import extra/data_table
import ../../share/shift { Period, Slot }
import ../../src/account { Me }
import ../../src/posts { Post }
import ../../src/rota { Claimant, RotaDay, Seat }
import ./calendar_parts { one_page }
import ./hand_in_form { HandInDialog }

pub view RotaTable(days: List<RotaDay>, me: Me, all_posts: [Post]) {
  var chosen: Slot? = none
  live columns = [data_table.column("date", "Date", sortable: false)] + Period.all.map(
    it => data_table.column(it.name, "{it.label}, {it.hours}", cell_class: "seats", has_data: false)
  )
  live table = data_table.table(days, row => "{row.date}", @columns, one_page)
  live seats = days.flat_map(row => row.seats)
  live unclaimed = @seats.count(seat => seat.is_open and seat.claimants.is_empty())

  <section id="rota">
    <hgroup>
      <h2>"Who served"</h2>
      if @unclaimed > 0 {
        <p>
          "{@unclaimed.with_noun("post hasn't", "posts haven't")} been handed in. If you served one, choose it."
        </p>
      }
    </hgroup>
    <data_table.Table
      table={@table}
      label="Who served"
      class="seat-table in-pane"
      empty="No shift has ended yet."
    >
      view cell(row, field) {
        if field == "date" {
          <span class="muted weekday">{locale.date(row.date, :short_weekday)}</span>
          " {row.date.day}"
        }
        for seat in row.seats if seat.slot.period.name == field key seat.slot.post_id {
          <SeatLine seat={seat} on.hand_in={@chosen = seat.slot}/>
        }
      }
    </data_table.Table>
  </section>
  if @chosen is some(slot) {
    <HandInDialog me={me} all_posts={all_posts} suggested={slot} on.close={@chosen = none}/>
  }
}

view SeatLine(seat: Seat, on.hand_in) {
  <div class="seat">
    <small class="muted">{seat.post}</small>
    <div>
      for claimant in seat.claimants key claimant.name { <ClaimantName claimant={claimant}/> }
      if seat.is_open and seat.claimants.is_empty() {
        <button
          class="plain open-seat"
          aria-label="Hand in {seat.post} on the {seat.slot.when()}"
          on.click={on.hand_in()}
        >
          "Hand in"
        </button>
      }
    </div>
  </div>
}

view ClaimantName(claimant: Claimant) {
  <p class="claimant" class.mine={claimant.is_me} title={claimant.institute}>
    if claimant.shift_id is some(id) {
      <a href="/shifts/{id}">{claimant.name}</a>
    } else {
      {claimant.name}
    }
    if not claimant.is_accepted { " " <small class="warning">"waiting"</small> }
  </p>
}
