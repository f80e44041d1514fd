# A basket that's woven from 16,000 beads, in spirals that cross.
cylinder 31 3
ring 16 spiral 500 0.24 0.12 move 30 0 0 sphere 1.5
ring 16 spiral 500 -0.24 0.12 move 30 0 0 sphere 1.5
move 0 0 60 torus 30 2.2
