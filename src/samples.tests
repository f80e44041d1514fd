import ./helpers { tree_of }
import ./summary

test "each sample builds" {
  (sample, solids) = each(
    (Sample.rook, "15"),
    (Sample.gear, "2890"),
    (Sample.basket, "16002"),
    (Sample.lattice, "48001"),
    (Sample.foam, "30001"),
  )

  expect summary.describe(tree_of(script(sample, 1)))
    .replace(",", "")
    .starts_with("{solids} solids")
}
