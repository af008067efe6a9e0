// Every rule about saved data, with its number in NOTES.md. A change that breaks one saves nothing,
// whichever mutation, job or sign-up made it. The guards are in rules/, and rules.tests breaks each
// one on purpose.
//
// Some of NOTES.md's rules are also, or only, about what's worked out or shown:
// - 1 to 5 are claimed of the plan by `planner.plan`, in the terms of planner_spec.stet.
// - 7 is claimed by `bad_parts.report` and `deliveries.report_unwiped`. unwiped.tests has the rest.
// - 10 is claimed by the mutations in deliveries.stet, which change no repair.
// - 13 is claimed by `shortages.list`, in the terms of shortages_spec.stet.
// - 14 is tested in search.tests, 15 and 16 in check_in.tests, and 17 by test/old_*.py.
part of state

import ./journal
import ./rules/delivery_rules
import ./rules/hold_rules
import ./rules/laptop_rules
import ./rules/people_rules
import ./rules/record_rules
import ./rules/repair_rules
import ./state_spec { is_valid, no_delivery_overdrawn, only_broken_give }

pub State is saved_state.Stored {
  keeps_members = true
  keeps_jobs = true
  staff_role = Role.engineer.rank()  // The lowest rank for an export that takes `Staff`.

  fn add_to_change(before: State, edit after: State, edit tx: saved_state.Tx) {
    journal.record_change(before, edit after, edit tx)
  }

  // How rows may change. A guard that has a `proved require` is also proved of every change.
  fn rules(before: State, after: State, edit tx: saved_state.Tx) {
    // A new table won't compile until it's listed here, so that its rules aren't forgotten.
    State {
      names: _,
      models: _,
      laptops: _,
      last_laptop_id: _,
      repairs: _,
      holds: _,
      history: _,
      deliveries: _,
      last_delivery_id: _,
      delivery_history: _,
    } = after

    // The first four go with the table of roles.
    people_rules.guard_who_sets_names(before, after, edit tx)
    people_rules.guard_who_changes_models(before, after, edit tx)
    people_rules.guard_who_removes_laptops(before, after, edit tx)
    people_rules.guard_who_writes_off(before, after, edit tx)
    people_rules.guard_who_claims(before, after, edit tx)           // rule 6
    people_rules.guard_who_changes_repairs(before, after, edit tx)  // rule 6

    repair_rules.guard_repair_keeps_technician(before, after, edit tx)    // rule 6
    repair_rules.guard_finished_repair_unchanged(before, after, edit tx)  // rules 6 and 8
    repair_rules.guard_finished_only_if_wiped(before, after, edit tx)     // rule 4

    hold_rules.guard_hold_stops_laptop(before, after, edit tx)        // rule 8
    hold_rules.guard_held_laptop_not_removed(before, after, edit tx)  // rule 8

    laptop_rules.guard_ids_count_up(before, after, edit tx)        // for rule 5
    laptop_rules.guard_leaves_only_if_fit(before, after, edit tx)  // rules 4 and 8
    laptop_rules.guard_unwiped_not_ready(before, after, edit tx)   // rule 7
    laptop_rules.guard_unchanged_once_left(before, after, edit tx)
    laptop_rules.guard_serial_checked_in_once(before, after, edit tx)  // rule 12

    delivery_rules.guard_ids_count_up(before, after, edit tx)              // for rule 5
    delivery_rules.guard_never_edited(before, after, edit tx)              // rule 10
    delivery_rules.guard_gains_what_was_taken_out(before, after, edit tx)  // rules 4 and 11

    record_rules.guard_saved_in_capitals(before, after, edit tx)
    record_rules.guard_history_unchanged(before, after, edit tx)  // rule 8

    // `invariants` guards the first seven as the server runs, under the same names. Here they're
    // proved without that. Stet only passes the guards' proofs on to each mutation from a function
    // that has a `proved require` of its own, so these have to stay in this one.
    if not tx.skips_proof {
      proved require if is_valid(before) { state_spec.no_part_promised_twice(after) }
      proved require if is_valid(before) { state_spec.no_donor_repaired(after) }
      proved require if is_valid(before) { state_spec.every_fault_fixed(after) }
      proved require if is_valid(before) { state_spec.only_wiped_storage_promised(after) }
      proved require if is_valid(before) { state_spec.given_parts_stay_given(after) }
      proved require if is_valid(before) { state_spec.taken_out_parts_stay_out(after) }
      proved require if is_valid(before) and no_delivery_overdrawn(before) {
        no_delivery_overdrawn(after)
      }

      // This one has no guard, since a row that an earlier release saved may break it.
      proved require if is_valid(before) and only_broken_give(before) { only_broken_give(after) }
    }
  }

  // How rows agree with one another. A new release also tests these on all the rows that it finds.
  fn invariants(before: State, after: State, edit checks: saved_state.Checks) {
    is_listed = laptop_rules.is_every_model_listed(before, after)
    kept = checks.keeps_rule("every laptop's model is listed", is_listed)
    proved require kept

    repair_rules.guard_no_part_promised_twice(before, after, edit checks)       // rule 1
    repair_rules.guard_no_donor_repaired(before, after, edit checks)            // rule 2
    repair_rules.guard_every_fault_fixed(before, after, edit checks)            // rule 3
    repair_rules.guard_only_wiped_storage_promised(before, after, edit checks)  // rule 4
    hold_rules.guard_given_parts_stay_given(before, after, edit checks)         // rule 8
    delivery_rules.guard_no_delivery_overdrawn(before, after, edit checks)      // rule 9
    delivery_rules.guard_taken_out_parts_stay_out(before, after, edit checks)   // rule 11
  }
}
