// How the records of both laptops and deliveries are kept.
import server/saved_state { Tx }
import ../../share/spelling { has_no_small_letters }
import ../state { State }

// This only looks at what a change spells anew, since older records may break it.
pub fn guard_saved_in_capitals(before: State, after: State, edit tx: Tx) {
  State { laptops, deliveries, .. } = after
  are_in_capitals = laptops.all_new_values(before.laptops, it => it.serial, has_no_small_letters)
    and laptops.all_new_values(before.laptops, it => it.crate, has_no_small_letters)
    and deliveries.all_new_values(before.deliveries, it => it.crate, has_no_small_letters)
  tx.guard_rule("serial numbers and crates are saved in capitals", are_in_capitals)
}

pub fn guard_history_unchanged(before: State, after: State, edit tx: Tx) {
  only_grows = after.history.all_old_rows(before.history, _ => false)
    and after.delivery_history.all_old_rows(before.delivery_history, _ => false)
  kept = tx.keeps_rule("the history is never changed", only_grows)
  proved require kept
}
