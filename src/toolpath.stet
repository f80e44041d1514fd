// Plans the nozzle's paths: walls around each layer, a stroke in each gap that's too narrow for the
// next wall, solid skin near the part's top and bottom surfaces, and sparse infill elsewhere.

import ./bitmap { Bitmap }
import ./footprint { Footprint }
import ./gap { Follower }
import ./infill { Filler, Lines, Percent }
import ./outline { Tracer }
import ./path { Paths, Spot }
import ./grid { Grid }
import ./slab { Slab }
import ./slicer { Painter }
import ./stroke { Strokes }
import ./thin { Tally }

pub type Walls = Int where 1 <= it <= 20
pub type Skin = Int where 0 <= it <= 20

pub data Style { walls: Walls, skin: Skin, infill: Percent }

// All that can be worked out about a layer without looking at any other. Each pair has the lines
// along x, and then those along y. `cover` has the samples that aren't too thin to print.
//
// It also stands for any layers above it that have the same samples. `first` is its own number.
pub type Layer {
  first: Int = Int.min_value(),
  walls: Paths,
  gaps: Strokes,
  cover: [Lines; 2],
  interior: [Lines; 2],
  pub footprint: Footprint,
  pub readonly tally: Tally = Tally {},
}

pub fn Layer.new(grid: Grid) -> Layer {
  pair = [Lines.new(grid.columns, grid.rows, false), Lines.new(grid.columns, grid.rows, true)]
  footprint = Footprint.new(grid.columns, grid.rows)
  Layer { walls: Paths.new(), gaps: Strokes.new(), cover: pair, interior: pair, footprint }
}

pub type Planner {
  grid: Grid,
  walls: Walls,
  painter: Painter,
  area: Bitmap,
  wall: Bitmap,
  broad_wall: Bitmap,
  selected: Bitmap,
  tracer: Tracer,
  follower: Follower,
}

pub fn Planner.new(root: [u8], grid: Grid, walls: Walls) -> Planner {
  Planner {
    grid,
    walls,
    painter: Painter.new(root, grid),
    area: grid.new_bitmap(),
    wall: Bitmap.new(grid.columns, grid.rows),
    broad_wall: Bitmap.new(grid.columns, grid.rows),
    selected: Bitmap.new(grid.columns, grid.rows),
    tracer: Tracer.new(),
    follower: Follower.new(grid.columns, grid.rows),
  }
}

// A survey is for planning the support, and only gives a layer its footprint.
pub type Pass = survey | print

pub fn Planner.plan(edit self, source: Slab, number: Size, pass: Pass, edit layer: Layer) {
  @painter.draw(source, @grid, number, edit @area)
  layer.footprint.take_from(@area, edit @wall)
  if pass is :survey { return }

  layer.tally = Tally { all: @area.count(), thick: layer.footprint.part.count() }
  for edit lines in layer.cover { lines.take_from(layer.footprint.part) }
  layer.walls.clear()
  layer.gaps.clear()
  spec drawn = @area
  add_walls(edit @tracer, @wall, edit layer.walls, proof_only(drawn))

  // Shrinking a wall gives the area inside its line, and shrinking that gives the next wall.
  @area.shrink_from(@wall)
  for _ in 1..@walls {
    invariant @area.is_well_inside(drawn)

    @wall.shrink_from(@area)
    add_walls(edit @tracer, @wall, edit layer.walls, proof_only(drawn))

    // What this wall misses is a gap, and so is where it only just fits, since there it may be a
    // row of dots that lay little plastic.
    @broad_wall.broad_from(@wall)
    @selected.select_from(@area, @broad_wall, :missed)
    add_gaps(edit @follower, @selected, @wall, edit layer.gaps, proof_only(drawn))
    @area.shrink_from(@wall)
  }

  layer.first = number
  keep_interior(@area, edit layer.interior[number % 2], proof_only(drawn))
  may_be_repeated = source.repeats(number + 1) or (number + 1) % slab.layers == 0
  if may_be_repeated {
    keep_interior(@area, edit layer.interior[(number + 1) % 2], proof_only(drawn))
  }
}

// Paths are only made from samples that are half a line's width inside the drawn layer.

inline fn add_walls(edit tracer: Tracer, wall: Bitmap, edit out: Paths, drawn: ProofOnly<Bitmap>) {
  proved require wall.is_well_inside(drawn)

  tracer.add_outlines(wall, edit out)
}

inline fn add_gaps(
  edit follower: Follower,
  gaps: Bitmap,
  wall: Bitmap,
  edit out: Strokes,
  drawn: ProofOnly<Bitmap>,
) {
  proved require gaps.is_well_inside(drawn)

  follower.add_strokes(gaps, wall, edit out)
}

inline fn keep_interior(interior: Bitmap, edit out: Lines, drawn: ProofOnly<Bitmap>) {
  proved require interior.is_well_inside(drawn)

  out.take_from(interior)
}

// Visits each path with its layer's number, from the bottom up. A stroke comes with the samples
// that each of its moves lays, and any other path is a whole line wide.
//
// `fetch` is asked for each layer in turn, and for `skin` more above the top. It returns false if
// the layer repeats the one below.
pub fn each_path<E>(
  grid: Grid,
  style: Style,
  fetch: fn(edit Layer) -> Bool,
  visit: fn(Size, [Spot], [u32]?) fails E,
) {
  // These stand for the layers from `skin` below the current one to `skin` above it. The first is
  // the nothing that's under the part.
  var nearby: List<Layer> = [Layer.new(grid)], spare = List<Layer>()
  var filler = Filler.new(style.infill), fillings = [Filling {}, Filling {}]
  for highest in 0..grid.layers + style.skin {
    var fetched = spare.pop() else Layer.new(grid)
    if fetch(edit fetched) { nearby.push(fetched) } else { spare.push(fetched) }
    number = highest - style.skin
    if number < 0 { continue }

    while nearby.get(1) is some(next) and next.first <= number - style.skin {
      spare.push(nearby.remove(0))
    }

    layer = nearby[nearby.partition_point(other => other.first <= number) - 1]
    edit filling = fillings[number % 2]
    source = (nearby[0].first, layer.first, nearby[nearby.size - 1].first)
    if filling.source != source {
      filling.source = source
      filling.paths.clear()
      fill(edit filler, layer, nearby, number % 2, edit filling.paths)
    }

    layer.walls.each(spots => visit(number, spots, none))
    layer.gaps.each((spots, samples) => visit(number, spots, samples))
    filling.paths.each(spots => visit(number, spots, none))
  }
}

// The last infill in one direction, and the lowest, own and highest layers that it came from.
type Filling { paths: Paths = Paths.new(), source: (Int, Int, Int)? = none }

// The skin is the part of the interior that some nearby layer doesn't cover.
fn fill(edit filler: Filler, layer: Layer, nearby: [Layer], direction: Size, edit out: Paths) {
  filler.fill(layer.interior[direction], (column, row, inside) => {
    var buried = inside
    for other in nearby { buried = other.cover[direction].common(column, row, buried) }

    buried
  }, edit out)
}
