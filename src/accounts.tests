import test_tabs { becomes_true, css }
import server/scenarios { TestClient, anonymous, checkpoint }
import ./account { joined, mailed_code, signed_in }
import ./institutes { add_institute }
import ./main { play }
import ./accounts
import ./reset
import ./roles { Role }
import ./roster { add_person }

// Returns someone whom the admin has invited, and their account's id.
pub fn invited(name: Str, role: Role = :researcher) -> (TestClient, Text) {
  (admin, since) = (signed_in("admin"), checkpoint())
  admin.send(Server.accounts.invite(name, "{name}@example.com", role))
  anonymous().send(Server.reset.set_password(mailed_code(name, since), "a-password"))
  (signed_in(name), id_of(admin, name))
}

// Has someone join, and matches their account to this person on the roster.
pub fn let_in(
  coordinator: TestClient,
  name: Str,
  person_id: Text,
  shown_as: Str? = none,
) -> TestClient {
  newcomer = joined(name, shown_as: shown_as)
  matching = Edit<Text?>.of(none, person_id)
  _ = coordinator.send(Server.accounts.match_to_roster(id_of(coordinator, name), matching))
  newcomer
}

pub fn id_of(staff: TestClient, name: Str) -> Text {
  everyone = staff.send(Server.accounts.list())
  copy (everyone.first_where(it => it.email == "{name}@example.com") else panic("not listed")).id
}

test "an admin invites a coordinator, demotes them, and disables them" with scenarios, test_tabs {
  play(() => {
    (office, since) = (signed_in("admin").open_tab("/account"), checkpoint())
    office.click("Accounts")
    office.click("Invite someone")
    office.type("Their name", "ann")
    office.type("Their email", "ann@example.com")
    office.type("Their role", "coordinator")
    office.click("Invite")
    anonymous().send(Server.reset.set_password(mailed_code("ann", since), "a-password"))

    ann = signed_in("ann")
    expect ann.send(Server.accounts.list()).size == 2
    office.click("Manage ann@example.com")
    office.click("Make researcher")
    expect ann.send(Server.accounts.list()) fails e and e.kind is :forbidden
    office.click("Manage ann@example.com")
    office.click("Disable")
    expect ann.send(Server.accounts.list()) fails e and e.kind is :signed_out
  })
}

test "a coordinator can't give a role, or change their equals or an admin" with scenarios {
  play(() => {
    ((ann, _), _) = (invited("ann", :coordinator), invited("bo", :coordinator))
    inviting = Server.accounts.invite("cy", "cy@example.com", :coordinator)
    expect ann.send(inviting) fails e and e.kind is :forbidden
    for person in ann.send(Server.accounts.list()) {
      expect ann.send(Server.accounts.set_disabled(person.id, true)) fails e
        and e.kind is :forbidden
    }
  })
}

test "an admin can disable another, even the first, but not themselves" with scenarios {
  play(() => {
    ((ann, ann_id), first) = (invited("ann", :admin), signed_in("admin"))
    ann.send(Server.accounts.set_disabled(id_of(ann, "admin"), true))
    expect first.send(Server.accounts.list()) fails e and e.kind is :signed_out
    expect ann.send(Server.accounts.set_disabled(ann_id, true)) fails e and e.kind is :forbidden
  })
}

test "a newcomer sees nothing until a coordinator matches them to the roster"
    with scenarios, test_tabs {
  play(() => {
    admin = signed_in("admin")
    _ = add_person(admin, "Ann Berg", add_institute(admin, "Bern"))
    newcomer = joined("ann").open_tab("/roster")
    expect newcomer.is_visible("You're nearly in")
    expect newcomer.has_text(css("main"), "has to match your account to the roster")

    office = admin.open_tab("/accounts")
    office.click("Let ann@example.com in")
    office.type("Person on the roster", "berg")
    office.click(css("[role=option]"))
    office.click("Save")
    expect office.texts(css("tbody a")) == ["Ann Berg"]
    expect becomes_true(15s, () => newcomer.is_visible("Ann Berg"))
  })
}

test "a person has one account, and loses access when it's unmatched" with scenarios {
  play(() => {
    admin = signed_in("admin")
    person_id = add_person(admin, "Ann Berg", add_institute(admin, "Bern"))
    ann = let_in(admin, "ann", person_id)
    expect let_in(admin, "mal", person_id) fails e
      and e.message == "Ann Berg already has another account."

    expect ann.send(Server.roster.list()).size == 1
    unmatching = Edit<Text?>.of(person_id, none)
    _ = admin.send(Server.accounts.match_to_roster(id_of(admin, "ann"), unmatching))
    expect ann.send(Server.roster.list()) fails e and e.kind is :forbidden
  })
}

test "an invitation holds someone's place on the roster until it's withdrawn" with scenarios {
  play(() => {
    admin = signed_in("admin")
    person_id = add_person(admin, "Ann Berg", add_institute(admin, "Bern"))
    admin.send(Server.accounts.invite("Ann", "typo@example.com", :researcher, person_id))
    admin.send(Server.accounts.withdraw(id_of(admin, "typo")))

    since = checkpoint()
    admin.send(Server.accounts.invite("Ann", "ann@example.com", :researcher, person_id))
    anonymous().send(Server.reset.set_password(mailed_code("ann", since), "a-password"))
    expect signed_in("ann").send(Server.account.me()).person_id == person_id
  })
}

test "a stranger stops counting as a newcomer once they're disabled" with scenarios {
  play(() => {
    (admin, _, _) = (signed_in("admin"), joined("ann"), joined("mal"))
    expect admin.send(Server.accounts.newcomer_count()) == 2
    admin.send(Server.accounts.set_disabled(id_of(admin, "mal"), true))
    expect admin.send(Server.accounts.newcomer_count()) == 1
  })
}
