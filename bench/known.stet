// Compares an answer with the one that it's known to be.

// `what` names the answer, as in "the trees of the wide line".
pub fn expect_known<T: Equal + Shown>(what: Str, found: T, known: T) {
  if found != known { panic("{what}: found {found}, but it's known to be {known}") }
}
