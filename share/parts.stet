// The four parts that can be moved from one laptop to another.

pub table Part | label: Str | plural: Str {
  screen       | "Screen"   | "Screens"
  keyboard     | "Keyboard" | "Keyboards"
  battery      | "Battery"  | "Batteries"
  storage      | "Storage"  | "Storage"
}

// One value for each part.
pub data PerPart<T> { screen: T, keyboard: T, battery: T, storage: T }

pub fn PerPart.by<T>(value_for: fn(Part) -> T) -> PerPart<T> {
  PerPart {
    screen: value_for(:screen),
    keyboard: value_for(:keyboard),
    battery: value_for(:battery),
    storage: value_for(:storage),
  }
}

pub fn PerPart.get<T>(self, part: Part) -> read T {
  // The rules and the code that they judge both call this, so only this would notice a slip in it.
  claim if part == :screen { identical(result, @screen) }
  claim if part == :keyboard { identical(result, @keyboard) }
  claim if part == :battery { identical(result, @battery) }
  claim if part == :storage { identical(result, @storage) }

  match part {
    :screen => @screen
    :keyboard => @keyboard
    :battery => @battery
    :storage => @storage
  }
}

pub fn PerPart.set<T>(edit self, part: Part, take value: T) {
  match part {
    :screen => @screen = value
    :keyboard => @keyboard = value
    :battery => @battery = value
    :storage => @storage = value
  }
}

// Where a part comes from, which is the id of a laptop or of a delivery.
pub type Source = donor(Int) | loose(Int)

pub fn Source.donor_id(self) -> Int? {
  :donor(id) = self else return none
  id
}

pub fn Source.delivery_id(self) -> Int? {
  :loose(id) = self else return none
  id
}

// The source of each of a repair's parts, or none for a part that stays.
pub type Sources = PerPart<Source?>
