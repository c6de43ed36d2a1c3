// Who may see and do what. An export that's only for coordinators takes `Staff`, and every other
// asks here for a Viewer.
import calls
import server/backend { User }
import ./roles { Role }
import ./state { State }

// Someone who may see the collaboration's records. Only this module can make one. `person_id` is
// who they are on the roster, which a coordinator needn't be.
pub check Viewer { pub readonly person_id: Text?, pub readonly is_coordinator: Bool }

pub fn viewer(db: State, user: User) -> Viewer {
  claim succeeds == (user.role >= Role.coordinator.rank() or db.matches.row(user.id) is not none)
  claim if succeeds {
    result.person_id == db.matches.row(user.id)?.person_id
      and result.is_coordinator == (user.role >= Role.coordinator.rank())
  }

  (person_id, is_coordinator) = (db.person_id_of(user.id), user.role >= Role.coordinator.rank())
  if person_id is none and not is_coordinator {
    fail calls.forbidden("A run coordinator has to match your account to the roster first.")
  }

  Viewer { person_id, is_coordinator }
}
