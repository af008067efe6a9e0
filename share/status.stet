// Where a laptop stands. It's worked out from the records and the plan, and never saved.

pub table Status | label: Str          | tone: Literal | meaning: Str {
  proposed       | "Can be fixed"      | "primary"     | "Every fault can be fixed with parts in stock."
  on_bench       | "On a bench"        | "hue-4"       | "Its repair has been claimed, and its parts are set aside."
  waiting        | "Waiting for parts" | "danger"      | "There's no part yet for at least one of its faults."
  for_parts      | "For parts"         | "neutral"     | "It's beyond repair, has had a part taken out, or other repairs need its parts."
  needs_wiping   | "Needs wiping"      | "warning"     | "It works, but can't leave until its storage is wiped."
  ready          | "Ready to go"       | "success"     | "It works, and its storage has been wiped."
  sent_back      | "Sent back"         | "hue-2"       | "It has left the depot."
}
