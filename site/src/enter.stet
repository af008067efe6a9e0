// A barcode scanner ends with Enter, which mustn't save what nobody has looked at. Shift may still
// be down, and `on.keydown.enter` doesn't hear it then, so use this in its place.

// Keeps Enter from sending the form, whatever is held with it. `next` is the id of a field to go
// to.
pub fn stop_enter(event: KeyEvent, next: Str? = none) {
  if event.key != "Enter" { return }
  event.prevent_default()
  if next is some(id) { Window.focus(id) }
}
