// The collaboration's member institutes.
import calls { Edit }
import fields
import server/backend { Staff, Tx, User }
import ./access
import ./naming
import ./state { Name, ShortName, State }

pub data InstituteDetails { name: Name, short_name: ShortName }
pub data Institute { key id: Text, details: InstituteDetails }

pub InstituteDetails is fields.Fields
pub Institute is fields.Fields

fn InstituteDetails.new(saved: state.Institute) -> InstituteDetails {
  InstituteDetails { name: saved.name, short_name: saved.short_name }
}

export query list(user: User, db: State) -> List<Institute> {
  _ = access.viewer(db, user)
  db.institutes.all()
    .map(row => Institute { id: row.key(), details: InstituteDetails(row.value()) })
}

export mutation add(_: Staff, edit db: State, edit tx: Tx, details: InstituteDetails) -> Text {
  id = tx.new_id()
  save(edit db, id, details)
  id
}

export mutation update(
  _: Staff,
  edit db: State,
  id: Text,
  change: Edit<InstituteDetails>,
) -> InstituteDetails {
  details = change.over(InstituteDetails(find(db, id)))
  save(edit db, id, details)
  details
}

pub fn find(db: State, id: Str) -> state.Institute {
  db.institutes.get(id) else fail calls.not_found("There's no such institute.")
}

fn check_new_short_name(db: State, id: Str, short_name: Str) {
  naming.check_is_readable(short_name, field: "short_name")
  if naming.namesake(db.institutes, id, short_name) is some(other) {
    fail calls.invalid("{other.name} already has that short name.", field: "short_name")
  }
}

fn save(edit db: State, id: Str, details: InstituteDetails) {
  InstituteDetails { name, short_name } = details
  saved = db.institutes.get(id)
  if saved?.name != name { naming.check_is_readable(name) }
  if saved?.short_name != short_name { check_new_short_name(db, id, short_name) }
  db.institutes.put(id, state.Institute { name, short_name })
}
