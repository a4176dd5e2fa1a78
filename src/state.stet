// The stored data, and the rules that every change to it has to pass.
import server/saved_state { Tx }
import server/store
import ./catalog { AddOn, PlanVersion }

pub type State {
  pub plans: store.Table<(Text, Int), PlanVersion> = store.Table(),  // by plan and version
  pub add_ons: store.Table<Text, AddOn> = store.Table(),
}

pub State is store.Tables

pub const database = saved_state.Database<State>.new()

pub State is saved_state.Stored {
  fn rules(before: State, after: State, edit tx: Tx) {
    State { plans, add_ons } = after

    is_fixed = plans.all_old_rows(before.plans, _ => false)
      and add_ons.all_old_rows(before.add_ons, _ => false)
    kept_catalog = tx.keeps_rule("what's published never changes", is_fixed)

    // Nothing in the catalog is ever edited or removed, so an old plan is there to go back to.
    proved require kept_catalog
  }
}
