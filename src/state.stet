// What the server saves, and the rules that every change has to follow. access.stet says who may
// see what.
import server/members
import server/saved_state
import server/store
import ../share/worksheet { Name }
import ./roles { Role }

// A form shows the message that follows each `where`.
pub type UserName = Text
  where not it.is_blank() and it.char_count() <= 100, "Enter a name of up to 100 characters."

pub data SavedBranch { name: Name, head_ids: List<Text> = [] }

pub type State {
  pub names: store.Table<Text, UserName> = store.Table(),        // by user id
  pub branches: store.Table<Text, SavedBranch> = store.Table(),  // by id
}

pub State is store.Tables

pub const database = saved_state.Database<State>.new()

// Users sign in with an email address that they've shown is theirs. Their session is in a cookie.
pub const store_options: saved_state.Options = saved_state.Options {
  members: members.Options {
    token_transport: :cookie,
    names: :confirmed_emails,
    top_role: Role.chief.rank(),  // so that a chief modeler who leaves can be removed by another
  },
}

pub State is saved_state.Stored {
  keeps_members = true
  keeps_jobs = true
  staff_role = Role.chief.rank()

  // This runs after every change, whichever mutation made it. If a rule is broken, nothing is
  // saved. `proved require` also has `stet prove` show that no mutation can break it.
  fn rules(before: State, after: State, edit tx: saved_state.Tx) {
    State { names, branches } = after
    is_chief = tx.role >= Role.chief.rank()

    only_own_name = names.all_changes(before.names, (member_id, _, _) => member_id == tx.user_id)
    tx.guard_rule("only a chief modeler can set someone else's name", only_own_name or is_chief)

    chief_sets_up = branches.all_changes(before.branches, (_, _, _) => is_chief)
    kept_set_up = tx.keeps_rule("only a chief modeler sets up branches", chief_sets_up)
    proved require kept_set_up
  }
}
