// The stored data, and the rules that every change to it has to pass.
import server/private_rows { Private }
import server/saved_state { Tx }
import server/store
import ./survey { Survey }
import ./workshop { Workshop }

const max_surveys = 2_000

pub data WorkshopIndexes { code: store.Index<Text> }

pub WorkshopIndexes is store.Indexes<Text, Workshop> {
  fn add_keys(edit self, _member: Text, workshop: Workshop) { @code.add_unique(workshop.code) }
}

pub type State {
  // By installer and id.
  pub surveys: store.Table<(Text, Text), Private<Survey>> = store.Table(),

  // By member. These aren't private, since an installer's order is made to a workshop's limits.
  pub workshops: store.Table<Text, Workshop, store.InMemory, WorkshopIndexes> = store.Table(),
}

pub State is store.Tables

pub const database = saved_state.Database<State>.new()

// Deletes a removed member's data. The library calls it as that member.
pub fn State.remove_member(edit self, edit tx: Tx, _member_id: Str) {
  State { surveys: _, workshops: _ } = self  // A new table won't compile until it's listed here.
  _ = @surveys.remove_range(:under(tx.user_id))
  @workshops.remove(tx.user_id)
}

pub State is saved_state.Stored {
  keeps_members = true

  fn rules(before: State, after: State, edit tx: Tx) {
    State { surveys, workshops } = after  // A new table won't compile until it's listed here.

    only_own = surveys.all_changes(before.surveys, ((owner, _), _, _) => owner == tx.user_id)
    tx.guard_rule("a member can change only their own surveys", only_own)

    true_owner = surveys.all_new_values(before.surveys, row => row.owner, id => id == tx.user_id)
    tx.guard_rule("a survey belongs to the member who made it", true_owner)

    own_workshop = workshops.all_changes(before.workshops, (owner, _, _) => owner == tx.user_id)
    tx.guard_rule("a member can change only their own workshop", own_workshop)

    tx.guard_rule(
      "a member's surveys are within the quota",
      surveys.count_under(tx.user_id) <= max_surveys,
      message: "You have too many surveys.",
    )
  }
}
