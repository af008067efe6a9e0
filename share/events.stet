// The things that can happen to a laptop, or to a delivery.
import ./condition { Condition, Health, Problem }
import ./parts { Part }

pub data Finding { part: Part, health: Health }

pub data TakeOut { part: Part, delivery_id: Int }

// Storage as a ticket named it, by its donor's serial number or by its crate. That donor may have
// been removed since.
pub type Drive = donor(Text) | loose(Text)

pub fn Drive.words(self) -> Text {
  match self {
    :donor(serial) => "the storage from {serial}"
    :loose(crate) => "the loose storage from crate {crate}"
  }
}

pub type Event =
  | checked_in
  | found(Finding)
  | corrected
  | wiped
  | unwiped
  | claimed
  | released
  | repaired
  | taken(Part)
  | sent_back
  | held_back(Condition)
  | taken_out(TakeOut)
  | reported_unwiped(Drive)

// These follow the name of whoever did it, and come before that of any crate.
pub fn Event.words(self) -> Text {
  match self {
    :checked_in => "checked it in"
    :found(finding) => "found the {finding.part.name} {finding.health.name}"
    :corrected => "corrected its record"
    :wiped => "marked its storage as wiped"
    :unwiped => "marked its storage as not wiped"
    :claimed => "claimed its repair"
    :released => "released its repair"
    :repaired => "finished its repair"
    :taken(part) => "used its {part.name} in a repair"
    :sent_back => "sent it back to school"
    :held_back(found) => "held it back: {what_is_wrong(found).join(", ")}"
    :taken_out(it) => "took its {it.part.name} out, to"
    :reported_unwiped(drive) => "reported that {drive.words()} isn't wiped"
  }
}

fn what_is_wrong(found: Condition) -> List<Text> {
  var wrong = Part.all
    .filter(part => not found.is_usable(part))
    .map(part => "{part.name} {found.state_of(part).label}")
  if found.parts.storage == :faulty and not found.is_wiped { wrong.push("storage not wiped") }
  if found.is_beyond_repair { wrong.push("beyond repair") }
  wrong
}

pub data WriteOff { count: Int, reason: Text }

pub type DeliveryEvent =
  | recorded
  | promised
  | freed
  | fitted
  | written_off(WriteOff)
  | reported(Problem)
  | taken_out

// These follow the name of whoever did it, and come before that of any laptop.
pub fn DeliveryEvent.words(self) -> Text {
  match self {
    :recorded => "recorded the delivery"
    :promised => "promised one to"
    :freed => "freed the one that was promised to"
    :fitted => "fitted one in"
    :written_off(it) => "wrote off {it.count}: {it.reason}"
    :reported(problem) => "wrote off one that {problem.words}, which was promised to"
    :taken_out => "took it out of"
  }
}
