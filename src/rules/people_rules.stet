// Who may change what. An admin counts as an engineer.
import server/saved_state { Tx }
import ../../share/parts { Part, Sources }
import ../roles { Role }
import ../state { Repair, State }

fn is_engineer(tx: Tx) -> Bool { tx.role >= Role.engineer.rank() }

pub fn guard_who_sets_names(before: State, after: State, edit tx: Tx) {
  is_own_name = after.names.all_changes(before.names, (user_id, _, _) => user_id == tx.user_id)
  tx.guard_rule("only an engineer can set someone else's name", is_own_name or is_engineer(tx))
}

pub fn guard_who_changes_models(before: State, after: State, edit tx: Tx) {
  are_unchanged = after.models.all_changes(before.models, (_, _, _) => false)
  kept = tx.keeps_rule("only an engineer can change the models", are_unchanged or is_engineer(tx))
  proved require kept
}

pub fn guard_who_removes_laptops(before: State, after: State, edit tx: Tx) {
  none_removed = after.laptops.all_changes(before.laptops, (_, _, saved) => saved is not none)
  kept = tx.keeps_rule("only an engineer can remove a laptop", none_removed or is_engineer(tx))
  proved require kept
}

// A technician's report writes off the one part that a repair had, or one free drive.
pub fn guard_who_writes_off(before: State, after: State, edit tx: Tx) {
  is_at_most_a_report = after.deliveries.all_changes(before.deliveries, (id, was, saved) => {
    delivery = saved else return true
    more = delivery.written_off - (was?.written_off else 0)
    more == 0
      or (more == 1 and (delivery.part == :storage or is_promise_changed(before, after, id)))
  })

  kept = tx.keeps_rule(
    "only an engineer can write off free parts, except for one drive",
    is_at_most_a_report or is_engineer(tx),
  )
  proved require kept
}

// Whether the change has touched an open repair that had one of this delivery's parts.
fn is_promise_changed(before: State, after: State, delivery_id: Int) -> Bool {
  not after.repairs.all_old_rows(before.repairs, repair => {
    repair.is_finished()
      or Part.all.all(part => repair.sources.get(part) != some(:loose(delivery_id)))
  })
}

pub fn guard_who_claims(before: State, after: State, edit tx: Tx) {
  is_in_own_name =
    after.repairs.all_new_values(before.repairs, it => it.technician_id, id => id == tx.user_id)
  kept = tx.keeps_rule("nobody claims a repair for someone else", is_in_own_name)
  proved require kept
}

// A finished repair is left to `guard_finished_repair_unchanged`.
pub fn guard_who_changes_repairs(before: State, after: State, edit tx: Tx) {
  is_own_or_stops_storage = after.repairs.all_changes(before.repairs, (_, was, saved) => {
    repair = was else return true
    repair.is_finished()
      or repair.technician_id == tx.user_id
      or only_stops_its_storage(before, after, repair, saved)
  })

  kept = tx.keeps_rule(
    "only its technician or an engineer can change a repair, except to stop its storage",
    is_own_or_stops_storage or is_engineer(tx),
  )
  proved require kept
}

// The repair's storage has been marked as not wiped, or written off if it's loose. The repair has
// been released, or else the report is counted and only its storage has changed.
fn only_stops_its_storage(before: State, after: State, was: Repair, saved: Repair?) -> Bool {
  is_stopped = match was.sources.storage {
    some(:donor(id)) => after.laptops.get(id)?.condition.is_wiped == false
    some(:loose(id)) =>
      after.deliveries.get(id)?.written_off != before.deliveries.get(id)?.written_off
    none => false
  }

  now = saved else return is_stopped
  sources = Sources { ..was.sources, storage: now.sources.storage }
  is_stopped
    and now.reports > was.reports
    and now == Repair { ..was, sources, reports: now.reports }
}
