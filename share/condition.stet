// What a technician finds when they look a laptop over.
import ./parts { Part, PerPart, Sources }

pub table Health | label: Str {
  working        | "Works"
  faulty         | "Faulty"
  missing        | "Missing"
}

// A laptop is beyond repair if it has a fault that no part can fix, such as a dead mainboard.
pub data Condition { parts: PerPart<Health>, is_wiped: Bool, is_beyond_repair: Bool }
  where not (is_wiped and parts.storage == :missing),
    "Storage that's missing can't be marked as wiped."

// The parts that would have to be replaced.
pub fn Condition.faults(self) -> List<Part> {
  // `claim_repair` and its own claims both call this, so only this would notice a slip in it.
  claim every part: Part { result.has(part) == (@parts.get(part) != :working) }

  Part.all.filter(part => @is_faulty(part))
}

pub fn Condition.fault_count(self) -> Int { Part.all.count(part => @is_faulty(part)) }

pub fn Condition.is_faultless(self) -> Bool { @fault_count() == 0 and not @is_beyond_repair }

pub fn Condition.is_faulty(self, part: Part) -> Bool { @parts.get(part) != :working }

// Whether this part is fit to go to a school, in this laptop or in another.
pub fn Condition.is_usable(self, part: Part) -> Bool {
  not @is_faulty(part) and (part != :storage or @is_wiped)
}

// The condition that a repair leaves. Only wiped storage is ever fitted.
pub fn Condition.repaired_with(self, sources: Sources) -> Condition {
  Condition {
    parts: PerPart<Health>.by(part => if sources.get(part) is none {
      @parts.get(part)
    } else {
      :working
    }),
    is_wiped: @is_wiped or sources.storage is not none,
    is_beyond_repair: @is_beyond_repair,
  }
}

// The condition that's left once this part is taken out.
pub fn Condition.without(self, part: Part) -> Condition {
  // `take_out` and its own claims both call this, so only these would notice a slip in it.
  claim result.parts.get(part) == :missing and result.is_beyond_repair == @is_beyond_repair
  claim every other: Part {
    other == part or result.parts.get(other) == @parts.get(other)
  }

  claim part == :storage or result.is_wiped == @is_wiped

  Condition {
    parts: PerPart<Health>.by(it => if it == part { :missing } else { @parts.get(it) }),
    is_wiped: @is_wiped and part != :storage,
    is_beyond_repair: @is_beyond_repair,
  }
}

pub fn Condition.summary(self) -> Text {
  if @is_beyond_repair { "beyond repair" } else { @fault_count().with_noun("fault", "faults") }
}

// What a drawing shows for one part.
pub table PartState | label: Str {
  working           | "works"
  unwiped           | "not wiped"
  faulty            | "faulty"
  missing           | "missing"
  promised          | "promised"
  given             | "given"
  replaced          | "replaced"
}

pub fn Condition.state_of(self, part: Part) -> PartState {
  match @parts.get(part) {
    :working => if @is_usable(part) { :working } else { :unwiped }
    :faulty => :faulty
    :missing => :missing
  }
}

pub fn Condition.states(self) -> PerPart<PartState> { PerPart.by(part => @state_of(part)) }

// What can turn out to be wrong with a promised part.
pub table Problem | words: Str {
  faulty          | "is faulty"
  missing         | "is missing"
  not_wiped       | "isn't wiped"
}

pub fn Problem.applies_to(self, part: Part) -> Bool { self != :not_wiped or part == :storage }
