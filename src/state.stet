// The stored data, and the rules that every change to it has to follow.
import server/saved_state
import server/store
import ./catalog { Catalog }
import ./fleet { Fleet }

pub data State { catalog: Catalog = Catalog(), fleet: Fleet = Fleet() }

pub State is store.Tables

pub const database = saved_state.Database<State>.new()

pub State is saved_state.Stored {
  // This runs after every change, and nothing is saved if a rule is broken.
  fn rules(before: State, after: State, edit tx: saved_state.Tx) {
    keeps_marks = after.catalog.withheld.keeps_marks_of(before.catalog.withheld)
    kept_marks = tx.keeps_rule("what's withheld stays withheld", keeps_marks)
    proved require kept_marks

    keeps_release = after.catalog.keeps_release_of(before.catalog)
    kept_release = tx.keeps_rule("the final build never changes", keeps_release)
    proved require kept_release

    was_sent = after.fleet.confirms_only_what_was_sent(before.fleet)
    kept_was_sent = tx.keeps_rule("a phone only confirms what it was sent", was_sent)
    proved require kept_was_sent

    keeps_spending = after.fleet.keeps_spending_of(before.fleet, tx.now)
    kept_spending =
      tx.keeps_rule("a night's spending only rises, within the allowance", keeps_spending)
    proved require kept_spending

    was_due = after.fleet.sends_only_what_is_due(before.fleet, after.catalog, tx.now)
    kept_was_due = tx.keeps_rule("a preload is charged in full, and isn't withheld", was_due)
    proved require kept_was_due

    keeps_totals = after.fleet.keeps_totals_of(before.fleet)
    tx.guard_rule("each confirmed preload byte is either kept or discarded", keeps_totals)

    // The tests that break a rule on purpose skip the proof. package.stet lets nothing else do so.
    if not tx.skips_proof {
      proved require if before.fleet.is_balanced() { after.fleet.is_balanced() }
      proved require if before.fleet.rows_repeat_keys() { after.fleet.rows_repeat_keys() }
      proved require if before.catalog.is_valid() { after.catalog.is_valid() }
    }
  }
}

pub proof fn new_state_is_valid() {
  claim State {}.fleet.is_balanced()
    and State {}.fleet.rows_repeat_keys()
    and State {}.catalog.is_valid()
}
