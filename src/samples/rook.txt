# A chess rook, 48 mm tall.
move 0 0 2 cylinder 15 4
move 0 0 4.5 torus 12.5 2.5
move 0 0 9 cone 13 9 6
move 0 0 12 torus 8.5 1.2
move 0 0 23 cone 9 7 22
move 0 0 33 torus 7 1.2
move 0 0 36 cone 7 11 4
subtract {
  move 0 0 43 cylinder 11 10
  move 0 0 47 cylinder 7.5 10
  ring 6 move 9 0 47 box 8 4 6   # the battlements
}
