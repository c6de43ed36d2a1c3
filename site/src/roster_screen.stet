// Everyone who is, was or will be in the collaboration.
import locale
import extra/data_table { DataTable, FilterOption }
import widgets/dialog
import widgets/toasts
import ../../src/account
import ../../src/institutes { Institute }
import ../../src/roster { MemberStatus }
import ./layout { Field, FormButtons, Shell }

table status_label(status: MemberStatus) -> Str {
  :member  => "Member"
  :joining => "Joining"
  :left    => "Left"
  :undated => "No dates"
}

view RosterScreen() at "/roster" in Shell {
  live me = await Server.account.me()
  live everyone = await Server.roster.list()
  live all_institutes = await Server.institutes.list()
  var is_adding = false
  live statuses =
    MemberStatus.all.map(it => FilterOption { value: it.name, label: status_label(it) })
  live columns = [
    data_table.column("name", "Name"),
    data_table.column("institute", "Institute", filter: true),
    data_table.column("standing", "Status", options: @statuses),
    data_table.column("first_day", "First day"),
    data_table.column("last_day", "Last day"),
  ]
  live table = data_table.table(@everyone, row => row.id, @columns, default_sort: "name")
  live member_count = @everyone.count(row => row.standing is :member)

  <title>"Roster"</title>
  <header>
    <hgroup>
      <h1>"Roster"</h1>
      <p>
        "{@member_count.with_noun("member", "members")} today. Each day of membership adds to an institute's share."
      </p>
    </hgroup>
    if @me.is_coordinator and not @all_institutes.is_empty() {
      <button class="primary" on.click={@is_adding = true}>"Add a person"</button>
    }
  </header>
  if @me.is_coordinator and @all_institutes.is_empty() {
    <p class="alert">
      <span>
        "People belong to institutes, so " <a href="/setup">"add an institute"</a> " first."
      </span>
    </p>
  }
  <DataTable table={@table} label="Roster" empty="Nobody is on the roster yet.">
    view cell(row, field) {
      match field {
        "name" => <a class="row-link" href="/roster/{row.id}">{row.name}</a>
        "standing" => <span
          class="status"
          class.success={row.standing is :member}
          class.primary={row.standing is :joining}
        >
          {status_label(row.standing)}
        </span>
        "first_day" => if row.first_day is some(day) { {locale.date(day)} }
        "last_day" => if row.last_day is some(day) { {locale.date(day)} }
        else => "{@table.cell_text(row, field)}"
      }
    }
  </DataTable>
  if @is_adding {
    <NewPerson all_institutes={@all_institutes} on.close={@is_adding = false}/>
  }
}

view NewPerson(all_institutes: [Institute], on.close) {
  <dialog.Dialog aria-label="New person" on.close={on.close()}>
    <h2>"New person"</h2>
    <form
      on.submit={
        _ = await Server.roster.add(form)
        toasts.show("Added to the roster.", kind: :success)
        on.close()
      }
    >
      <Field label="Name" name="name" required autocomplete="off" autofocus/>
      <label>
        "Institute"
        <select name="institute_id" required><InstituteOptions all={all_institutes}/></select>
      </label>
      <Field label="First day of membership" name="first_day" type="date" required/>
      <FormButtons on.cancel={on.close()}/>
    </form>
  </dialog.Dialog>
}

pub view InstituteOptions(all: [Institute]) {
  <option value="">"Choose…"</option>
  for institute in all.sorted_by(it => it.details.short_name.lower_ascii()) {
    <option value={institute.id}>{institute.details.short_name}</option>
  }
}
