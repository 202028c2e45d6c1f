// Who may see and do what. Queries and mutations ask these functions, and don't test the user
// themselves.
import calls
import server/backend { User }
import ./roles { Role }

pub table Action | least_role: Role | refusal: Str {
  model          | :modeler         | "Only modelers can see or change figures that aren't published."
  set_up         | :chief           | "Only a chief modeler can set up branches and covers."
}

fn may(user: User, action: Action) -> Bool { user.role >= action.least_role.rank() }

// The page asks for this, so that it offers only what the server would allow.
pub fn allowed(user: User) -> List<Action> { Action.all.filter(action => may(user, action)) }

pub fn permit(user: User, action: Action) {
  if not may(user, action) { fail calls.forbidden(action.refusal) }
}
