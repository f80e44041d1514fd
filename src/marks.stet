// The comments that set apart the plastic in a job that isn't the part's.

// Each mark is a whole line of G-code.
pub table Extra | start: Str  | end: Str {
  skirt         | "; skirt"   | "; end skirt"
  support       | "; support" | "; end support"
}
