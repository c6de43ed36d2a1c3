// Who may see and do what. An export that's only for coordinators takes `Staff`, and every other
// asks here for a Viewer.
import calls
import server/backend { User }
import ./roles { Role }

// Someone who may see the collaboration's records. Only this module can make one.
pub check Viewer { pub readonly is_coordinator: Bool }

pub fn viewer(user: User) -> Viewer {
  is_coordinator = user.role >= Role.coordinator.rank()
  if not is_coordinator {
    fail calls.forbidden("A run coordinator has to match your account to the roster first.")
  }

  Viewer { is_coordinator }
}
