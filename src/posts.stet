// The posts that have to be staffed on each shift.
import calls { Edit }
import fields
import server/backend { Staff, Tx, User }
import ../share/shift { Rate }
import ./access
import ./state { Name, State }

pub data PostDetails { name: Name, rate: Rate, is_retired: Bool = false }
pub data Post { key id: Text, details: PostDetails }

pub PostDetails is fields.Fields
pub Post is fields.Fields

fn PostDetails.new(saved: state.Post) -> PostDetails {
  PostDetails { name: saved.name, rate: saved.rate, is_retired: saved.is_retired }
}

export query list(user: User, db: State) -> List<Post> {
  _ = access.viewer(db, user)
  db.posts.all().map(row => Post { id: row.key(), details: PostDetails(row.value()) })
}

export mutation add(_: Staff, edit db: State, edit tx: Tx, details: PostDetails) -> Text {
  id = tx.new_id()
  save(edit db, id, details)
  id
}

// Shifts that have been accepted keep their points.
export mutation update(
  _: Staff,
  edit db: State,
  id: Text,
  change: Edit<PostDetails>,
) -> PostDetails {
  details = change.over(PostDetails(find(db, id)))
  save(edit db, id, details)
  details
}

pub fn find(db: State, id: Str) -> state.Post {
  db.posts.get(id) else fail calls.not_found("There's no such post.")
}

// Two posts with one name would let two people be credited for the same job.
fn save(edit db: State, id: Str, details: PostDetails) {
  PostDetails { name, rate, is_retired } = details
  namesake = db.posts.find(it => it.name, state.name_key(name))
  if namesake is some((other_id, _)) and other_id != id {
    fail calls.invalid("There's already a post with that name.", field: "name")
  }

  db.posts.put(id, state.Post { name, rate, is_retired })
}
