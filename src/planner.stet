// Two settings of Postgres's that matching needs. They last until the transaction ends, so the code
// that has the transaction makes them. A query that needs one takes the `check` that shows it, and
// so it can't be forgotten.
import server/db { Tx }

// Shows that this transaction's statements won't be compiled to machine code. On a long history
// Postgres would do that to `matching.matches`, which takes about a second more than it saves.
pub check Tuned {}

pub fn tune(edit tx: Tx) -> Tuned {
  _ = tx.one<Text>("select set_config('jit', 'off', true)")
  Tuned {}
}

// Also shows that each statement will be planned for its own values. A plan that's made for any
// list of tickets would search a long one again for each row.
pub check TunedForLists { pub tuned: Tuned }

pub fn tune_for_lists(edit tx: Tx) -> TunedForLists {
  tuned = tune(edit tx)
  _ = tx.one<Text>("select set_config('plan_cache_mode', 'force_custom_plan', true)")
  TunedForLists { tuned }
}
