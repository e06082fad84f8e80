// The stored data, and the rules that every change to it has to pass.
import server/private_rows { Private }
import server/saved_state { Tx }
import server/store
import ./access { Viewer }
import ./order { Order }
import ./survey { Sent, Survey }
import ./workshop { Workshop }

const max_surveys = 2_000
const max_orders = 20_000

// An order on its workshop's desk. Only the workshop and the installer can look inside.
pub data Delivery {
  installer: Text,
  sent_at: Moment,
  order: Private<Order>,
  withdrawn_at: Moment? = none,
}

pub data WorkshopIndexes { code: store.Index<Text> }

pub WorkshopIndexes is store.Indexes<Text, Workshop> {
  fn add_keys(edit self, _member: Text, workshop: Workshop) { @code.add_unique(workshop.code) }
}

pub type State {
  // By installer and id.
  pub surveys: store.Table<(Text, Text), Private<Survey>> = store.Table(),

  // By member. These aren't private, since an installer's order is made to a workshop's limits.
  pub workshops: store.Table<Text, Workshop, store.InMemory, WorkshopIndexes> = store.Table(),

  // By the workshop's member, and id.
  pub orders: store.Table<(Text, Text), Delivery> = store.Table(),
}

pub State is store.Tables

pub const database = saved_state.Database<State>.new()

// Deletes a removed member's data. The library calls it as that member.
pub fn State.remove_member(edit self, edit tx: Tx, _member_id: Str) {
  // A new table won't compile until it's listed here.
  State { surveys: _, workshops: _, orders: _ } = self
  _ = @surveys.remove_range(:under(tx.user_id))
  _ = @orders.remove_range(:under(tx.user_id))
  @workshops.remove(tx.user_id)
}

pub State is saved_state.Stored {
  keeps_members = true

  fn rules(before: State, after: State, edit tx: Tx) {
    // A new table won't compile until it's listed here.
    State { surveys, workshops, orders } = after

    only_own = surveys.all_changes(before.surveys, ((owner, _), _, _) => owner == tx.user_id)
    kept_only_own = tx.keeps_rule("a member can change only their own surveys", only_own)
    proved require kept_only_own

    true_owner = surveys.all_new_values(before.surveys, row => row.owner, id => id == tx.user_id)
    kept_true_owner = tx.keeps_rule("a survey belongs to the member who made it", true_owner)
    proved require kept_true_owner

    writer = access.writer_for(tx)
    none_erased = all_survey_edits(before, after, writer, (was, now) => now.keeps_readings_of(was))
    kept_none_erased =
      tx.keeps_rule("a survey's readings are never erased or rewritten", none_erased)
    proved require kept_none_erased

    locked = all_survey_edits(
      before,
      after,
      writer,
      (was, now) => was.sent is none or now == Survey { ..was, sent: none },
    )
    kept_locked = tx.keeps_rule("a sent survey can't change until it's withdrawn", locked)
    proved require kept_locked

    own_workshop = workshops.all_changes(before.workshops, (owner, _, _) => owner == tx.user_id)
    kept_own_workshop = tx.keeps_rule("a member can change only their own workshop", own_workshop)
    proved require kept_own_workshop

    // A code is an id, and later ids sort after earlier ones.
    tx.guard_rule(
      "a workshop never gets an earlier code back",
      workshops.all_changes(before.workshops, (_, old_row, new_row) => {
        (some(was), some(now)) = (old_row, new_row) else return true
        was.code <= now.code
      }),
    )

    left_as_sent = orders.all_changes(
      before.orders,
      ((owner, _), was, now) => may_change_order(tx.user_id, owner, was, now),
    )
    kept_left_as_sent = tx.keeps_rule(
      "an order stays as it was sent, but its installer can withdraw it",
      left_as_sent,
    )
    proved require kept_left_as_sent

    from_survey = orders.all_changes(before.orders, ((workshop, order), was, _) => {
      was is not none or sends_a_survey(before, after, writer, Sent { workshop, order })
    })

    kept_from_survey =
      tx.keeps_rule("a new order locks one of its installer's surveys", from_survey)
    proved require kept_from_survey

    told = all_survey_edits(before, after, writer, (was, now) => {
      sent = was.sent else return true
      delivery = orders.get((sent.workshop, sent.order)) else return true
      now.sent is not none or delivery.withdrawn_at is not none
    })

    kept_told = tx.keeps_rule("a survey reopens only if its order is withdrawn or gone", told)
    proved require kept_told

    tx.guard_rule(
      "a workshop's orders are within the quota",
      orders.all_changes(
        before.orders,
        ((owner, _), _, _) => orders.count_under(owner) <= max_orders,
      ),
      message: "The workshop has too many orders.",
    )

    tx.guard_rule(
      "a member's surveys are within the quota",
      surveys.count_under(tx.user_id) <= max_surveys,
      message: "You have too many surveys.",
    )
  }
}

// Tests each survey that was edited, as it was and as it is. One that the writer can't read fails.
fn all_survey_edits(
  before: State,
  after: State,
  writer: Viewer,
  is_fair: pure fn(Survey, Survey) -> Bool,
) -> Bool {
  after.surveys.all_changes(before.surveys, (_, old_row, new_row) => {
    (some(old_survey), some(new_survey)) = (old_row, new_row) else return true
    was = access.read_survey(writer, old_survey) else return false
    now = access.read_survey(writer, new_survey) else return false
    is_fair(was, now)
  })
}

// Whether some open survey has been locked as this order, and is otherwise just as it was.
fn sends_a_survey(before: State, after: State, writer: Viewer, sent: Sent) -> Bool {
  not all_survey_edits(
    before,
    after,
    writer,
    (was, now) => was.sent is not none or now != Survey { ..was, sent },
  )
}

fn may_change_order(member: Str, workshop: Str, was: Delivery?, now: Delivery?) -> Bool {
  match (was, now) {
    (none, some(new)) => new.installer == member and new.order.owner == workshop
    (some(sent), some(edited)) => {
      is_withdrawal = sent.withdrawn_at is none
        and edited == Delivery { ..sent, withdrawn_at: edited.withdrawn_at }
      member == sent.installer and is_withdrawal
    }
    (_, none) => member == workshop
  }
}
