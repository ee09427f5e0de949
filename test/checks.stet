// What the scripts in this folder share. It has no main, so it isn't run as one.

// Stops the script, saying what was expected.
pub fn check(holds: Bool, what: Str) {
  if not holds { panic("expected {what}") }
}
