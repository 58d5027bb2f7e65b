// The two settings of Postgres's that matching needs.
import server/db { Tx }

// On a long history Postgres would compile `matching.matches` to machine code, which takes about a
// second more than it saves. This turns that off until the transaction ends.
pub fn skip_compiling(edit tx: Tx) { _ = tx.one<Text>("select set_config('jit', 'off', true)") }

// A plan that's made for any list of tickets would search a long one again for each row. This has
// each statement planned for its own values until the transaction ends.
pub fn plan_for_each_list(edit tx: Tx) {
  _ = tx.one<Text>("select set_config('plan_cache_mode', 'force_custom_plan', true)")
}
