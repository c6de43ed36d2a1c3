// The coordinators' list of accounts. For anyone else the query is refused.
import icons { Icon }
import extra/data_table { DataTable }
import widgets/menus
import ../../src/account
import ../../src/accounts { Account }
import ../../src/roles { Role }
import ../../src/roster
import ./account_forms { InviteForm, MatchForm }
import ./layout { Shell }

view AccountsScreen() at "/accounts" in Shell {
  live me = await Server.account.me()
  live all = await Server.accounts.list()
  live everyone = await Server.roster.list()
  var is_inviting = false
  var matched_id: Text? = none
  live columns = [
    data_table.column("name", "Account", also_shows: ["email"]),
    data_table.column("person_name", "On the roster as"),
    data_table.column("role", "Role", filter: true),
    data_table.actions_column("Actions"),
  ]
  live table = data_table.table(@all, it => it.id, @columns)

  <title>"Accounts"</title>
  <header>
    <hgroup>
      <h1>"Accounts"</h1>
      <p>"Someone who joins sees nothing until you match their account to the roster."</p>
    </hgroup>
    <button class="primary" on.click={@is_inviting = true}>"Invite someone"</button>
  </header>
  <DataTable table={@table} label="Accounts">
    view cell(row, field) {
      match field {
        "name" => <div class="two-lines">{row.name}<small class="muted">{row.email}</small></div>
        "person_name" => <MatchCell row={row} on.match={@matched_id = row.id}/>
        "role" => {
          <span class="role">{row.role.name}</span>
          if row.is_invited { " " <span class="badge">"Invited"</span> }
          if row.is_disabled { " " <span class="badge danger">"Disabled"</span> }
        }
        else => <AccountMenu row={row} is_admin={@me.is_admin} on.match={@matched_id = row.id}/>
      }
    }
  </DataTable>
  if @is_inviting {
    <InviteForm is_admin={@me.is_admin} everyone={@everyone} on.close={@is_inviting = false}/>
  }
  if @all.first_where(it => it.id == @matched_id) is some(row) {
    <MatchForm row={row} everyone={@everyone} on.close={@matched_id = none}/>
  }
}

view MatchCell(row: Account, on.match) {
  if row.person_id is some(person_id) {
    <a href="/roster/{person_id}">{row.person_name}</a>
  } else if row.is_waiting {
    <button class="small" aria-label="Let {row.email} in" on.click={on.match()}>
      "Match and let in"
    </button>
  } else {
    <span class="muted">"Nobody"</span>
  }
}

view AccountMenu(row: Account, is_admin: Bool, on.match) {
  <menus.Menu class="ghost icon" aria-label="Manage {row.email}">
    view label() { <Icon name={icons.ellipsis}/> }
    <menus.MenuItem on.click={on.match()}>"Match to the roster"</menus.MenuItem>
    if row.may_change {
      for role in Role.all.filter(it => is_admin and it != row.role) key role {
        <menus.MenuItem on.click={await Server.accounts.set_role(row.id, role)}>
          "Make {role.name}"
        </menus.MenuItem>
      }
      <menus.MenuItem on.click={await Server.accounts.set_disabled(row.id, not row.is_disabled)}>
        if row.is_disabled { "Enable" } else { "Disable" }
      </menus.MenuItem>
      if row.is_invited {
        <menus.MenuItem on.click={await Server.accounts.withdraw(row.id)}>
          "Withdraw the invitation"
        </menus.MenuItem>
      }
    }
  </menus.Menu>
}
