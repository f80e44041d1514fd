# A helical gear. Each tooth is a stack of thin plates, and each plate is turned a little further.
subtract {
  add {
    cylinder 26 12
    move 0 0 3 cylinder 9 18
    move 0 0 -5.9 ring 24 spiral 60 0.25 0.2 intersect {
      move 26 0 0 scale 5 2 1 cylinder 1 0.2
      cylinder 30 0.2
    }
  }
  cylinder 4 40
  move 4 0 0 box 3 2.5 40   # the keyway
  ring 6 move 17 0 0 cylinder 5 40
}
