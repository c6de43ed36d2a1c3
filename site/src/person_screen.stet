// One person on the roster.
import locale
import extra/data_table { DataTable }
import ../../share/membership { Membership }
import ../../src/account
import ../../src/institutes { Institute }
import ../../src/roster { Credited, RecordedDates }
import ./layout { Shell }
import ./people_parts { Author }
import ./person_editor { PersonEditor }
import ./slot_parts { PeriodLabel, weekday_and_date }

view PersonScreen(id: Text) at "/roster/{id}" in Shell {
  live me = await Server.account.me()
  live person = await Server.roster.person(id)
  live all_institutes = await Server.institutes.list()
  live details = @person.details
  var is_editing = false

  <title>{@details.name}</title>
  <header>
    <hgroup>
      <h1>{@details.name}</h1>
      <p>
        "{@person.credited.size.with_noun("accepted shift", "accepted shifts")}, worth {@person.credited.sum(it => it.points).with_commas()} points in all."
      </p>
    </hgroup>
    <div class="row">
      if @me.is_coordinator or @me.person_id == id {
        <a class="button ghost" href="/roster/{id}/bookings">"All bookings"</a>
      }
      if @me.is_coordinator {
        <button class="primary" on.click={@is_editing = true}>"Edit dates or name"</button>
      }
    </div>
  </header>
  <div class="columns">
    <section>
      <h2>"Memberships"</h2>
      if @details.memberships.is_empty() { <p class="empty">"No dates are recorded."</p> }
      <ul class="list" id="memberships">
        for it in @details.memberships.sorted_by(it => it.first_day).reversed() key it.first_day {
          <li>
            <div>{short_name(@all_institutes, it.institute_id)}<small>{dates_of(it)}</small></div>
          </li>
        }
      </ul>
    </section>
    <Versions versions={@person.versions} all_institutes={@all_institutes}/>
  </div>
  <CreditedShifts credited={@person.credited}/>
  if @is_editing {
    <PersonEditor
      id={id}
      person={@person}
      all_institutes={@all_institutes}
      on.close={@is_editing = false}
    />
  }
}

view CreditedShifts(credited: List<Credited>) {
  live columns = [
    data_table.column("slot.day", "Date"),
    data_table.column("slot.period", "Shift"),
    data_table.column("post", "Post", filter: true),
    data_table.column("institute", "Credited to", filter: true),
    data_table.column("points", "Points"),
  ]
  live table = data_table.table(credited, it => it.slot.when(), @columns)

  <section id="credited">
    <h2>"Accepted shifts"</h2>
    <DataTable table={@table} label="Accepted shifts" empty="None yet.">
      view cell(row, field) {
        match field {
          "slot.day" => if row.shift_id is some(id) {
            <a class="row-link" href="/shifts/{id}">{weekday_and_date(row.slot.day)}</a>
          } else {
            {weekday_and_date(row.slot.day)}
          }
          "slot.period" => <PeriodLabel period={row.slot.period}/>
          else => "{@table.cell_text(row, field)}"
        }
      }
    </DataTable>
  </section>
}

view Versions(versions: [RecordedDates], all_institutes: [Institute]) {
  <section>
    <h2>"How the dates were recorded"</h2>
    <ol class="history" id="versions">
      for i, version in versions key i {
        <li>
          <small class="muted">
            <Author byline={version.recorded_by}/>
            ", {locale.date_time(version.at)}"
          </small>
          if version.memberships.is_empty() { <p>"Cleared the dates"</p> }
          for it in version.memberships key it.first_day {
            <p>"{short_name(all_institutes, it.institute_id)}: {dates_of(it)}"</p>
          }
        </li>
      }
    </ol>
  </section>
}

pub fn short_name(all: [Institute], id: Str) -> Text {
  all.first_where(it => it.id == id)?.details.short_name else "a new institute"
}

pub fn dates_of(membership: Membership) -> Text {
  first = locale.date(membership.first_day)
  if membership.last_day is some(last) {
    "{first} to {locale.date(last)}"
  } else {
    "{first} onward"
  }
}
