// The layers that a warning is about.

// How many layers have some fault, and the number of the lowest.
pub data Flagged { layers: Int, first: Int }

// Adds a layer that's above any that are flagged already.
pub fn with_layer(below: Flagged?, number: Int) -> Flagged {
  Flagged { layers: (below?.layers else 0) + 1, first: below?.first else number }
}
