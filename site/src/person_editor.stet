// The form where a coordinator records that someone has joined, moved or left.
import editing { Draft }
import icons { Icon }
import widgets/dialog
import ../../share/membership { Day, Membership, Memberships }
import ../../src/institutes { Institute }
import ../../src/roster { PersonPage }
import ./layout { Field, FormButtons }
import ./person_screen { short_name }
import ./roster_screen { InstituteOptions }

pub view PersonEditor(id: Str, person: PersonPage, all_institutes: [Institute], on.close) {
  var draft = Draft.of(person.details)

  // A move usually begins on the day after the last membership ended.
  fn add_membership() {
    last_day = @draft.memberships.filter_map(it => it.value()?.last_day).max()
    edit added = @draft.memberships.add()
    if last_day?.plus_days(1) is some(next) and Day.of(next) is some(first_day) {
      added.first_day.set(first_day)
    }
  }

  <dialog.Dialog aria-label="Edit person" class="roomy" on.close={on.close()}>
    <h2>"Edit {person.details.name}"</h2>
    <form
      edits={edit @draft}
      key={id}
      on.submit={
        await Server.roster.update(id, form)
        on.close()
      }
    >
      <Field label="Name" value={edit @draft.name} required/>
      <p class="muted">
        "If they've left, enter their last day. If they've moved, also add the new membership."
      </p>
      for i, _ in @draft.memberships key i {
        <MembershipFields
          number={i + 1}
          draft={edit @draft.memberships[i]}
          all_institutes={all_institutes}
          on.remove={_ = @draft.memberships.remove(i)}
        />
      }
      <div>
        <button type="button" on.click={add_membership()}>
          <Icon name={icons.plus}/>"Add a membership"
        </button>
      </div>
      if @draft.value() is some(typed) {
        <CreditMoves person={person} typed={typed.memberships} all_institutes={all_institutes}/>
      }
      <FormButtons on.cancel={on.close()}/>
    </form>
  </dialog.Dialog>
}

view MembershipFields(
  number: Int,
  edit draft: Draft<Membership>,
  all_institutes: [Institute],
  on.remove,
) {
  <div class="membership-fields" role="group" aria-label="Membership {number}">
    <label>
      "Institute"
      <select aria-label="Institute {number}" value={edit @draft.institute_id} required>
        <InstituteOptions all={all_institutes}/>
      </select>
    </label>
    <Field
      label="First day"
      aria-label="First day {number}"
      type="date"
      value={edit @draft.first_day}
      required
    />
    <Field
      label="Last day"
      aria-label="Last day {number}"
      type="date"
      value={edit @draft.last_day}
    />
    // The next row moves into this one's place, and would get the second click of a double click.
    <button
      type="button"
      class="ghost icon"
      aria-label="Remove membership {number}"
      on.click={if event.click_count <= 1 { on.remove() }}
    >
      <Icon name={icons.trash_2}/>
    </button>
  </div>
}

// Credit follows the dates, so a backdated move takes points from one institute to another.
view CreditMoves(person: PersonPage, typed: Memberships, all_institutes: [Institute]) {
  for (from, to), points in moved_points(person, typed) {
    <p class="alert warning" role="status">
      "Saving moves {points.size.with_noun("accepted shift", "accepted shifts")}, worth {points.sum()} points, "
      "from {short_name(all_institutes, from)} to {short_name(all_institutes, to)}."
    </p>
  }
}

// Returns the points of each shift that would move, by the ids of the two institutes.
fn moved_points(person: PersonPage, typed: Memberships) -> Map<(Text, Text), List<Int>> {
  var moved = Map<(Text, Text), List<Int>>()
  for shift in person.credited {
    from = membership.institute_on(person.details.memberships, shift.slot.day) else continue
    to = membership.institute_on(typed, shift.slot.day) else continue
    if from != to and to != "" { moved.get_or_insert((from, to), []).push(shift.points) }
  }

  moved
}
