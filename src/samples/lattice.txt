# A dome that's cut from a lattice of 48,000 struts and joints.
intersect {
  scale 1 1 1.6 sphere 50
  move -47.5 -47.5 0 row 30 0 0 2.7 row 20 0 5 0 row 20 5 0 0 add {
    sphere 1
    move 0 0 1.35 cylinder 0.6 2.7
    turn x 90 cylinder 0.5 5
    turn y 90 cylinder 0.5 5
  }
}
