// A month's shifts, with a row for each day. An empty seat can be handed in from here.
import ../../share/shift { SeatsOnDay, Slot }
import ../../src/account { Me }
import ../../src/posts { Post }
import ../../src/rota { Claimant, Seat }
import ./hand_in_form { HandInDialog }
import ./seat_table { SeatTable, SeatedName }

pub view RotaTable(days: List<SeatsOnDay<Seat>>, me: Me, all_posts: [Post]) {
  var chosen: Slot? = none
  live seats = days.flat_map(row => row.seats)
  live unclaimed = @seats.count(is_unclaimed)

  <section id="rota">
    <hgroup>
      <h2>"Who served"</h2>
      if @unclaimed > 0 {
        <p>
          "{@unclaimed.with_noun("post hasn't", "posts haven't")} been handed in. If you served one, choose it."
        </p>
      }
    </hgroup>
    <SeatTable
      days={days}
      slot_of={it => it.slot}
      label="Who served"
      empty="No shift has ended yet."
    >
      view post(seat) { <small class="muted">{seat.post}</small> }
      view holder(seat) {
        <Claimants seat={seat} on.hand_in={@chosen = seat.slot}/>
      }
    </SeatTable>
  </section>
  if @chosen is some(slot) {
    <HandInDialog me={me} all_posts={all_posts} suggested={slot} on.close={@chosen = none}/>
  }
}

fn is_unclaimed(seat: Seat) -> Bool { seat.may_hand_in and seat.claimants.is_empty() }

view Claimants(seat: Seat, on.hand_in) {
  for it in seat.claimants key it.name {
    <SeatedName name={it.name} is_me={it.is_me} href={address_of(it)} title={it.institute}>
      if not it.is_accepted { " " <small class="warning">"waiting"</small> }
    </SeatedName>
  }
  if is_unclaimed(seat) {
    <button
      class="plain unclaimed-seat"
      aria-label="Hand in {seat.post} on the {seat.slot.when()}"
      on.click={on.hand_in()}
    >
      "Hand in"
    </button>
  }
}

fn address_of(claimant: Claimant) -> Href? { "/shifts/{try claimant.shift_id}" }
