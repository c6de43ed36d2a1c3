// One person on the roster.
import locale
import ../../share/membership { Membership }
import ../../src/account
import ../../src/institutes { Institute }
import ../../src/roster { Version }
import ./layout { Shell }
import ./person_editor { PersonEditor }

view PersonScreen(id: Text) at "/roster/{id}" in Shell {
  live me = await Server.account.me()
  live person = await Server.roster.person(id)
  live all_institutes = await Server.institutes.list()
  live details = @person.details
  var is_editing = false

  <title>{@details.name}</title>
  <header>
    <hgroup>
      <h1>{@details.name}</h1>
      <p><a href="/roster">"Roster"</a></p>
    </hgroup>
    if @me.is_coordinator {
      <button class="primary" on.click={@is_editing = true}>"Edit dates or name"</button>
    }
  </header>
  <div class="columns">
    <section>
      <h2>"Memberships"</h2>
      if @details.memberships.is_empty() { <p class="empty">"No dates are recorded."</p> }
      <ul class="list" id="memberships">
        for it in @details.memberships.sorted_by(it => it.first_day).reversed() key it.first_day {
          <li>
            <div>{short_name(@all_institutes, it.institute_id)}<small>{dates_of(it)}</small></div>
          </li>
        }
      </ul>
    </section>
    <Versions versions={@person.versions} all_institutes={@all_institutes}/>
  </div>
  if @is_editing {
    <PersonEditor
      id={id}
      person={@person}
      all_institutes={@all_institutes}
      on.close={@is_editing = false}
    />
  }
}

view Versions(versions: [Version], all_institutes: [Institute]) {
  <section>
    <h2>"How the dates were recorded"</h2>
    <ol class="history" id="versions">
      for i, version in versions key i {
        <li>
          <small class="muted">"{version.recorded_by}, {locale.date_time(version.at)}"</small>
          if version.memberships.is_empty() { <p>"Cleared the dates"</p> }
          for it in version.memberships key it.first_day {
            <p>"{short_name(all_institutes, it.institute_id)}: {dates_of(it)}"</p>
          }
        </li>
      }
    </ol>
  </section>
}

pub fn short_name(all: [Institute], id: Str) -> Text {
  all.first_where(it => it.id == id)?.details.short_name else "a new institute"
}

pub fn dates_of(membership: Membership) -> Text {
  first = locale.date(membership.first_day)
  if membership.last_day is some(last) {
    "{first} to {locale.date(last)}"
  } else {
    "{first} onward"
  }
}
