// What the server saves, and the rules that it follows. Rows are held in memory, and each change is
// synced to a log on disk before the reply is sent.
import server/members
import server/saved_state
import server/store
import ./invite_codes
import ./roles { Role }

// A form shows the message that follows each `where`.
pub type UserName = Text
  where not it.is_blank() and it.char_count() <= 100, "Enter a name of up to 100 characters."

pub type OutingName = Text
  where not it.is_blank() and it.char_count() <= 60, "Name the outing, in up to 60 characters."

// A group of friends who play together.
pub data Outing { name: OutingName, host_id: Text, code: Text }

pub data OutingIndexes { code: store.Index<Text> }

pub OutingIndexes is store.Indexes<Text, Outing> {
  fn add_keys(edit self, _id: Text, outing: Outing) {
    @code.add_unique(invite_codes.key_of(outing.code))
  }
}

pub data Membership { joined: Moment }

pub data MembershipIndexes { person: store.Index<Text> }

pub MembershipIndexes is store.Indexes<(Text, Text), Membership> {
  fn add_keys(edit self, key: (Text, Text), _membership: Membership) { @person.add(key.1) }
}

pub type State {
  // By user id. Show these to others, and not email addresses.
  pub names: store.Table<Text, UserName> = store.Table(),
  pub outings: store.Table<Text, Outing, store.InMemory, OutingIndexes> = store.Table(),

  // By outing and person. The host has a row too.
  pub friends: store.Table<(Text, Text), Membership, store.InMemory, MembershipIndexes> =
    store.Table(),
}

pub State is store.Tables

pub const database = saved_state.Database<State>.new()

// Users sign in with an email address that they've shown is theirs. Their session is in a cookie.
pub const store_options: saved_state.Options = saved_state.Options {
  members: members.Options {
    token_transport: :cookie,
    names: :confirmed_emails,
    // So that an admin who leaves can be removed by another. Any admin can then demote or disable
    // the rest, so say that in your README.
    top_role: Role.admin.rank(),
  },
}

pub State is saved_state.Stored {
  keeps_members = true
  keeps_jobs = true
  staff_role = Role.staff.rank()  // The lowest rank for an export that takes `Staff`.

  // This runs after every change, whichever mutation, job or sign-up made it. If a rule is broken,
  // nothing is saved. state.tests breaks each of them on purpose.
  fn rules(before: State, after: State, edit tx: saved_state.Tx) {
    State { names, outings, friends } = after

    only_own_name = names.all_changes(before.names, (member_id, _, _) => member_id == tx.user_id)
    tx.guard_rule(
      "only staff can set someone else's name",
      only_own_name or tx.role >= Role.staff.rank(),
    )

    only_host = outings.all_old_rows(before.outings, outing => outing.host_id == tx.user_id)
      and outings.all_new_values(before.outings, outing => outing.host_id, id => id == tx.user_id)
    kept_only_host = tx.keeps_rule("only its host can start, change or delete an outing", only_host)
    proved require kept_only_host

    by_choice = friends.all_changes(before.friends, (key, _, membership) => {
      key.1 == tx.user_id or (membership is none and before.is_hosted_by(key.0, tx.user_id))
    })

    kept_by_choice = tx.keeps_rule(
      "you join an outing yourself, and only you or its host can take you out",
      by_choice,
    )
    proved require kept_by_choice
  }
}

fn State.is_hosted_by(self, outing_id: Str, user_id: Str) -> Bool {
  @outings.get(outing_id) is some(outing) and outing.host_id == user_id
}
