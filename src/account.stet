// Signing in, and a user's own account.
import calls { Edit }
import server/backend { Password, Session, User }
import server/members { Member }
import ./access { Action }
import ./roles { Role }
import ./state { database, State }

pub type UserName = state.UserName

pub fn name_of(db: State, user_id: Str) -> Text { db.names.get(user_id) else "" }

// Two people may have the same name, but not the same address. This isn't for branch heads to see.
pub fn label(db: State, member: Member) -> Text { "{name_of(db, member.id)} ({member.name})" }

pub data Me { name: UserName, role: Role, allowed: List<Action>, heads_a_branch: Bool }

export query me(user: User, db: State) -> Me {
  Me {
    name: own_name(db, user),
    role: roles.with_rank(user.role),
    allowed: access.allowed(user),
    heads_a_branch: not access.headed_branches(db, user).is_empty(),
  }
}

export mutation rename(user: User, edit db: State, change: Edit<UserName>) -> UserName {
  name = change.over(own_name(db, user))
  db.names.put(user.id, name)
  name
}

fn own_name(db: State, user: User) -> UserName {
  db.names.get(user.id) else panic("every account is saved with a name")
}

// Nobody joins by themselves, and no screen calls this. It only tells whoever asks why not.
export mutation join(
  edit _session: Session,
  name: UserName,
  email: Text,
  password: Password,
  code: Text?,
) by anyone {
  safe to repeat

  // Without these parameters, a request would get a complaint about its fields instead.
  _ = (name, email, password, code)
  fail calls.forbidden("You need an invitation to join.")
}

export mutation sign_in(edit session: Session, email: Text, password: Password) by anyone {
  safe to repeat

  backend.sign_in(edit session, email, password, database)
}

export mutation change_password(
  edit session: Session,
  user: User,
  old_password: Password,
  new_password: Password,
) {
  backend.change_password(edit session, user, old_password, new_password, database, (_, _) => {})
}
