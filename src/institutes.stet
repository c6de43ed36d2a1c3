// The collaboration's member institutes.
import calls { Edit }
import fields
import server/backend { Staff, Tx, User }
import ./access
import ./state { Name, ShortName, State }

pub data InstituteDetails { name: Name, short_name: ShortName }
pub data Institute { key id: Text, details: InstituteDetails }

pub InstituteDetails is fields.Fields
pub Institute is fields.Fields

fn InstituteDetails.new(saved: state.Institute) -> InstituteDetails {
  InstituteDetails { name: saved.name, short_name: saved.short_name }
}

export query list(user: User, db: State) -> List<Institute> {
  _ = access.viewer(db, user)
  db.institutes.all()
    .map(row => Institute { id: row.key(), details: InstituteDetails(row.value()) })
}

export mutation add(_: Staff, edit db: State, edit tx: Tx, details: InstituteDetails) -> Text {
  id = tx.new_id()
  save(edit db, id, details)
  id
}

export mutation update(
  _: Staff,
  edit db: State,
  id: Text,
  change: Edit<InstituteDetails>,
) -> InstituteDetails {
  details = change.over(InstituteDetails(find(db, id)))
  save(edit db, id, details)
  details
}

pub fn find(db: State, id: Str) -> state.Institute {
  db.institutes.get(id) else fail calls.not_found("There's no such institute.")
}

fn save(edit db: State, id: Str, details: InstituteDetails) {
  InstituteDetails { name, short_name } = details
  namesake = db.institutes.find(it => it.short_name, state.name_key(short_name))
  if namesake is some((other_id, other)) and other_id != id {
    fail calls.invalid("{other.name} already has that short name.", field: "short_name")
  }

  db.institutes.put(id, state.Institute { name, short_name })
}
