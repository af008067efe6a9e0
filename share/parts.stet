// The four parts that can be moved from one laptop to another.

pub table Part | label: Str | plural: Str {
  screen       | "Screen"   | "Screens"
  keyboard     | "Keyboard" | "Keyboards"
  battery      | "Battery"  | "Batteries"
  storage      | "Storage"  | "Storage"
}

// One value for each part.
pub data PerPart<T> { screen: T, keyboard: T, battery: T, storage: T }

pub fn PerPart.get<T>(self, part: Part) -> read T {
  match part {
    :screen => @screen
    :keyboard => @keyboard
    :battery => @battery
    :storage => @storage
  }
}
