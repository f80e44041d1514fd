// Plans the nozzle's paths: walls around each layer, solid skin near the part's top and bottom
// surfaces, and sparse infill elsewhere.

import ./bitmap { Bitmap }
import ./outline { Tracer }
import ./path { Paths, Spot }
import ./slicer { Grid, Slicer }

// Shrinking a layer once gives the center of a line that runs along its edge.
pub const samples_per_line = 2 * bitmap.shrink_radius

pub type Walls = Int where 1 <= it <= 20
pub type Skin = Int where 0 <= it <= 20
pub type Percent = Int where 0 <= it <= 100

pub data Style { walls: Walls, skin: Skin, infill: Percent }

// Visits each path with its layer's number, from the bottom up.
pub fn plan<E>(root: [u8], grid: Grid, style: Style, visit: fn(Size, [Spot]) fails E) {
  var layers = Slicer.new(root, grid)

  // This is a ring of the layers from `skin` below the current one to `skin` above it.
  var nearby = List.filled(2 * style.skin + 1, grid.new_bitmap())
  var wall = grid.new_bitmap(), interior = grid.new_bitmap(), skin = grid.new_bitmap()
  var tracer = Tracer.new(wall.width, wall.height), outlines = Paths.new()
  for highest in 0..grid.layers + style.skin {
    layers.draw(highest, edit nearby[highest % nearby.size])
    layer = highest - style.skin
    if layer < 0 { continue }

    interior.copy_from(nearby[layer % nearby.size])
    for _ in 0..style.walls {
      wall.shrink_from(interior)
      outlines.clear()
      tracer.add_outlines(wall, edit outlines)
      outlines.each(spots => visit(layer, spots))
      interior.shrink_from(wall)
    }

    // The skin is the part of the interior that some nearby layer doesn't have.
    skin.copy_from(interior)
    for other in nearby { skin.intersect(other) }
    skin.subtract_from(interior)
    fill(interior, skin, style.infill, layer % 2 == 1, spots => visit(layer, spots))
  }
}

// Goes back and forth over the layer, a line's width apart. Each line fills the skin that it
// crosses, and `infill` percent of them fill the whole interior.
fn fill<E>(
  interior: Bitmap,
  skin: Bitmap,
  infill: Percent,
  is_along_y: Bool,
  visit: fn([Spot]) fails E,
) {
  (length, breadth) = if is_along_y { (skin.height, skin.width) } else { (skin.width, skin.height) }
  var is_backward = false
  for line in 0..breadth / samples_per_line {
    area: read Bitmap = if (line + 1) * infill / 100 > line * infill / 100 {
      interior
    } else {
      skin
    }

    across = line * samples_per_line + samples_per_line / 2
    var is_used = false
    each_run(
      length,
      is_backward,
      along => if is_along_y { area.has(across, along) } else { area.has(along, across) },
      (start, end) => {
        visit([spot(start, across, is_along_y), spot(end, across, is_along_y)])
        is_used = true
      },
    )

    if is_used { is_backward = not is_backward }
  }
}

fn spot(along: Int, across: Int, is_along_y: Bool) -> Spot {
  if is_along_y { path.spot(2 * across, 2 * along) } else { path.spot(2 * along, 2 * across) }
}

// Visits the ends of each run of samples that's long enough to print, in the order that it meets
// them.
inline fn each_run<E>(
  length: Size,
  is_backward: Bool,
  has: fn(Int) -> Bool,
  visit: fn(Int, Int) fails E,
) {
  var run = 0
  for step in 0..=length {
    along = if is_backward { length - 1 - step } else { step }
    if has(along) {
      run += 1
    } else if run > 0 {
      if run >= samples_per_line / 2 {
        if is_backward { visit(along + 1 + run, along + 1) } else { visit(along - run, along) }
      }

      run = 0
    }
  }
}
