// The forms that invite someone, and that say who on the roster an account belongs to.
import editing { Draft }
import widgets/combobox { Option, SearchableSelect, SelectField }
import widgets/dialog
import ../../src/accounts { Account }
import ../../src/roles { Role }
import ../../src/roster { RosterRow }
import ./layout { Field, FormButtons }
import ./people_parts { people_named }

pub view InviteForm(is_admin: Bool, everyone: [RosterRow], on.close) {
  var search = ""

  <dialog.Dialog aria-label="Invitation" on.close={on.close()}>
    <h2>"Invitation"</h2>
    // allow(unchecked-edit): The roster only supplies the choices, and nothing is replaced.
    <form
      on.submit={
        await Server.accounts.invite(form)
        on.close()
      }
    >
      <Field label="Their name" name="name" required autocomplete="off" autofocus/>
      <Field label="Their email" name="email" type="email" required autocomplete="off"/>
      <label>
        "Who they are on the roster"
        <SearchableSelect
          name="person_id"
          options={people_named(everyone, @search)}
          on.search={@search = value}
        />
      </label>
      <label>
        "Their role"
        <select name="role">
          for role in Role.all.filter(it => is_admin or it is :researcher) key role {
            <option value={role}>{role.name}</option>
          }
        </select>
      </label>
      if is_admin {
        <p class="muted">"An admin can demote or disable any other admin, including you."</p>
      }
      <FormButtons accept="Invite" on.cancel={on.close()}/>
    </form>
  </dialog.Dialog>
}

pub view MatchForm(row: Account, everyone: [RosterRow], on.close) {
  var draft = Draft.of(row.person_id)
  var search = ""
  live saved = row.person_id.map(id => Option { value: id, label: row.person_name })

  <dialog.Dialog aria-label="Match an account" on.close={on.close()}>
    <h2>"Who is {row.name}?"</h2>
    <form
      edits={edit @draft}
      key={row.id}
      on.submit={
        await Server.accounts.match_to_roster(row.id, form)
        on.close()
      }
    >
      <p>
        "Go by their address, " <strong>{row.email}</strong>
        ". They'll be able to hand in this person's shifts, and read the notes on them."
      </p>
      <label>
        "Person on the roster"
        <SelectField
          value={edit @draft}
          saved={@saved}
          options={people_named(everyone, @search)}
          on.search={@search = value}
        />
      </label>
      <p class="muted">
        "Leave it blank to take their access away. If they aren't listed, "
        <a href="/roster">"add them to the roster"</a> " first."
      </p>
      <FormButtons on.cancel={on.close()}/>
    </form>
  </dialog.Dialog>
}
