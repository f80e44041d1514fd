// The plain way to turn layers of samples into G-code: one sample and one point at a time. The
// program has to give exactly the same answers. Keep this apart from the code that it checks.

import ./gap { Follower }
import ./bitmap { Bitmap }
import ./printer
import ./grid { Grid }
import ./room { Supports }
import ./slicer { Slicer }
import ./space { Bounds }
import ./stroke { Strokes }
import ./toolpath { Style }

// A place in halves of a sample's width, and a path through some.
pub type Place = (Int, Int)
pub type Route = List<Place>

pub type Picture { pub width: Size, pub height: Size, cells: List<Bool> }

pub fn Picture.of(width: Size, height: Size, is_inside: fn(Int, Int) -> Bool) -> Picture {
  cells = List.filled_by(width * height, at => is_inside(at % width, at / width))
  Picture { width, height, cells }
}

pub fn Picture.has(self, x: Int, y: Int) -> Bool {
  0 <= x < @width and 0 <= y < @height and @cells[y * @width + x]
}

// It's cut off or left empty, to fit.
pub fn Picture.resized(self, width: Size, height: Size) -> Picture {
  Picture.of(width, height, (x, y) => @has(x, y))
}

pub fn Picture.bitmap(self) -> Bitmap { Bitmap.of(@width, @height, (x, y) => @has(x, y)) }

pub fn Picture.shrunk(self) -> Picture {
  Picture.of(@width, @height, (x, y) => @has_disc(x, y, 18))
}

pub fn Picture.has_disc(self, x: Int, y: Int, radius_squared: Size) -> Bool {
  radius = radius_squared.isqrt()
  for dy in -radius..=radius {
    for dx in -radius..=radius {
      if dx * dx + dy * dy <= radius_squared and not @has(x + dx, y + dy) { return false }
    }
  }

  true
}

// Returns the samples that are too narrow for a wall to get into.
pub fn Picture.missed_by(self, wall: Picture) -> Picture {
  Picture.of(@width, @height, (x, y) => @has(x, y) and not wall.reaches(x, y))
}

pub fn Picture.reached_by(self, wall: Picture) -> Picture {
  Picture.of(@width, @height, (x, y) => @has(x, y) and wall.reaches(x, y))
}

// Returns the samples that are within 0.3 mm of these, which is 6 samples and a little.
pub fn Picture.spread(self) -> Picture {
  var cells = copy @cells
  for y in 0..@height {
    for x in 0..@width {
      if not @has(x, y) { continue }
      if @has(x - 1, y) and @has(x + 1, y) and @has(x, y - 1) and @has(x, y + 1) { continue }
      for row in max(y - 6, 0)..min(y + 7, @height) {
        for column in max(x - 6, 0)..min(x + 7, @width) {
          (dx, dy) = (column - x, row - y)
          if dx * dx + dy * dy <= 40 { cells[row * @width + column] = true }
        }
      }
    }
  }

  Picture { width: @width, height: @height, cells }
}

pub fn Picture.broad(self) -> Picture {
  Picture.of(@width, @height, (x, y) => {
    @has(x, y) and (@has(x - 1, y) or @has(x + 1, y)) and (@has(x, y - 1) or @has(x, y + 1))
  })
}

fn Picture.reaches(self, x: Int, y: Int) -> Bool {
  if @has(x, y) { return true }
  for dy in -4..=4 {
    for dx in -4..=4 {
      if @has(x + dx, y + dy) { return true }
    }
  }

  false
}

// Returns the corners of each outline, starting from the bottom of its lowest left edge.
pub fn Picture.corners(self) -> List<Route> {
  var found = List<Route>(), traced = Set<(Int, Int)>()
  for y in 0..@height {
    for x in 0..@width {
      if @has(x, y) and not @has(x - 1, y) and not traced.has((x, y)) {
        found.push(@follow(x, y, edit traced))
      }
    }
  }

  found
}

fn Picture.follow(self, start_x: Int, start_y: Int, edit traced: Set<(Int, Int)>) -> Route {
  var corners = List<Place>(), x = start_x, y = start_y, dx = 0, dy = -1
  loop {
    has_ahead_left = @has(x + ((dx - dy) >> 1), y + ((dy + dx) >> 1))
    has_ahead_right = @has(x + ((dx + dy) >> 1), y + ((dy - dx) >> 1))
    if has_ahead_right or not has_ahead_left {
      corners.push((2 * x, 2 * y))
      (dx, dy) = if has_ahead_left { (dy, -dx) } else { (-dy, dx) }
    }

    x += dx
    y += dy
    if dy == -1 {
      traced.add((x, y))
      if x == start_x and y == start_y { return corners }
    }
  }
}

pub fn Picture.outlines(self) -> List<Route> {
  @corners().map(corners => simplified(smoothed(corners)))
}

fn smoothed(corners: [Place]) -> Route {
  var points = List<Place>()
  for at, corner in corners {
    before = corners[(at + corners.size - 1) % corners.size]
    after = corners[(at + 1) % corners.size]
    if is_one_step(corner, after) {
      points.push(((corner.0 + after.0) / 2, (corner.1 + after.1) / 2))
    } else if not is_one_step(before, corner) {
      points.push(corner)
    }
  }

  points.push(points[0])
  points
}

fn is_one_step(a: Place, b: Place) -> Bool { (a.0 - b.0).abs() + (a.1 - b.1).abs() == 2 }

// This is the Douglas-Peucker method. Rounding decides between points that are equally far.
pub fn simplified(points: [Place]) -> Route {
  (first, last) = (points[0], points[points.size - 1])
  (dx, dy) = (last.0 - first.0, last.1 - first.1)
  length_squared = dx * dx + dy * dy
  per_length = if first == last { 0.0 } else { 1.0 / F64(length_squared) }
  var worst: Size? = none, farthest = 1.5 * 1.5
  for at in 1..points.size - 1 {
    (x, y) = (points[at].0 - first.0, points[at].1 - first.1)
    along = F64((x * dx + y * dy).clamp(0, length_squared)) * per_length
    (off_x, off_y) = (F64(x) - along * F64(dx), F64(y) - along * F64(dy))
    distance = off_x * off_x + off_y * off_y
    if distance > farthest { (worst, farthest) = (at, distance) }
  }

  split = worst else return [first, last]
  var path = simplified(points[..split + 1])
  path.extend(simplified(points[split..])[1..])
  path
}

// Returns the lines that fill an interior, given the layers around it.
pub fn fill(interior: Picture, nearby: [Picture], infill: Int, is_along_y: Bool) -> List<Route> {
  size = max(interior.width, interior.height)
  var paths = List<Route>(), is_backward = false
  for line in 0..size.ceil_div(8) {
    is_infill = (line + 1) * infill / 100 > line * infill / 100
    across = 8 * line + 4
    var runs = List<Route>(), start = 0
    for along in 0..=size {
      (x, y) = if is_along_y { (across, along) } else { (along, across) }
      if interior.has(x, y) and (is_infill or not nearby.all(other => other.has(x, y))) { continue }
      if along - start >= 4 {
        runs.push([
          if is_along_y { (2 * x, 2 * start) } else { (2 * start, 2 * y) },
          (2 * x, 2 * y),
        ])
      }

      start = along + 1
    }

    paths.extend(if is_backward { runs.reversed().map(run => run.reversed()) } else { copy runs })
    if not runs.is_empty() { is_backward = not is_backward }
  }

  paths
}

// A path, and how many samples the move to each place covers, unless it's a whole line wide.
pub type Strand = (Route, List<u32>?)

fn whole_lines(routes: [Route]) -> List<Strand> { routes.map(route => (route, none)) }

// Many strokes would fill a gap as well, so these are the follower's, which its own tests check.
fn fill_gaps(area: Picture, wall: Picture) -> List<Strand> {
  gaps = area.missed_by(wall.broad())
  var follower = Follower.new(gaps.width, gaps.height), strokes = Strokes.new()
  follower.add_strokes(gaps.bitmap(), wall.bitmap(), edit strokes)
  var strands = List<Strand>()
  strokes.each((spots, samples) => {
    strands.push((spots.map(spot => (Int(spot.x), Int(spot.y))), copy samples))
  })

  strands
}

// Returns each layer's paths. The samples are the slicer's, which its own tests check.
pub fn plan(root: [u8], grid: Grid, style: Style) -> List<List<Strand>> {
  var slicer = Slicer.new(root, grid), samples = grid.new_bitmap()
  var pictures = List.filled_by(style.skin, _ => Picture.of(0, 0, (_, _) => false))
  for layer in 0..grid.layers + style.skin {
    slicer.draw(layer, edit samples)
    pictures.push(Picture.of(samples.width, samples.height, (x, y) => samples.has(x, y)))
  }

  // What's too thin to print is no cover.
  covers = pictures.map(picture => picture.reached_by(picture.shrunk()))
  List.filled_by(grid.layers, layer => {
    var walls = List<Route>(), gaps = List<Strand>(), interior = copy pictures[layer + style.skin]
    for done in 0..style.walls {
      wall = interior.shrunk()
      walls.append(wall.outlines())
      if done > 0 { gaps.append(fill_gaps(interior, wall)) }
      interior = wall.shrunk()
    }

    nearby = covers[layer..layer + 2 * style.skin + 1]
    whole_lines(walls) + gaps + whole_lines(fill(interior, nearby, style.infill, layer % 2 == 1))
  })
}

// The samples under the middle of a line of support. It has those at both ends.
pub data Strip { left: Int, front: Int, right: Int, back: Int }

// Whether the two lines' plastic overlaps by a sample each way.
fn Strip.overlaps(self, other: Strip) -> Bool {
  (a, b) = (@widened(), other.widened())
  a.left <= b.right and b.left <= a.right and a.front <= b.back and b.front <= a.back
}

fn Strip.widened(self) -> Strip {
  if @front == @back {
    Strip { ..self, front: @front - 3, back: @back + 3 }
  } else {
    Strip { ..self, left: @left - 3, right: @right + 3 }
  }
}

fn Picture.has_all(self, strip: Strip) -> Bool {
  for y in strip.front..=strip.back {
    for x in strip.left..=strip.right {
      if not @has(x, y) { return false }
    }
  }

  true
}

// Returns the first and last of each run of `shortest` or more samples.
fn stretches(size: Int, has: fn(Int) -> Bool, shortest: Int = 4) -> List<(Int, Int)> {
  var found = List<(Int, Int)>(), start = 0
  for at in 0..=size {
    if has(at) { continue }
    if at - start >= shortest { found.push((start, at - 1)) }
    start = at + 1
  }

  found
}

// Returns the part in each layer, by its number in the G-code. There's an empty one at each end.
pub fn parts(root: [u8], grid: Grid) -> List<Picture> {
  var slicer = Slicer.new(root, grid), samples = grid.new_bitmap()
  nothing = Picture.of(grid.columns, grid.rows, (_, _) => false)
  var found: List<Picture> = [nothing]
  for layer in 0..grid.layers {
    slicer.draw(layer, edit samples)
    drawn = Picture.of(grid.columns, grid.rows, (x, y) => samples.has(x, y))
    printed = drawn.reached_by(drawn.shrunk())
    if found.size > 1 or printed.cells.has(true) { found.push(printed) }
  }

  found + [nothing]
}

// Returns how many of the part's samples are too thin to print, and how many it has.
pub fn thin_samples(root: [u8], grid: Grid) -> (Int, Int) {
  var slicer = Slicer.new(root, grid), samples = grid.new_bitmap(), thin = 0, all = 0
  for layer in 0..grid.layers {
    slicer.draw(layer, edit samples)
    drawn = Picture.of(grid.columns, grid.rows, (x, y) => samples.has(x, y))
    thin += drawn.missed_by(drawn.shrunk()).cells.count(is_set => is_set)
    all += drawn.cells.count(is_set => is_set)
  }

  (thin, all)
}

pub fn rooms(layers: [Picture], bounds: Bounds, supports: Supports) -> List<Picture> {
  near = layers.map(layer => layer.spread())
  var found: List<Picture> = [layers[0]]
  for n in 1..layers.size - 1 {
    around = near[n].spread()
    found.push(Picture.of(around.width, around.height, (x, y) => {
      bounds.low.x + 50 * x + 25 < bounds.high.x
        and bounds.low.y + 50 * y + 25 < bounds.high.y
        and not (around.has(x, y) or near[n - 1].has(x, y) or near[n + 1].has(x, y))
        and (supports is :all or (supports is :bed and (n == 1 or found[n - 1].has(x, y))))
    }))
  }

  found
}

pub fn held(layers: [Picture], room: [Picture], n: Int) -> Picture {
  near = layers[n - 1].spread()
  Picture.of(near.width, near.height, (x, y) => {
    layers[n].has(x, y) and not near.has(x, y) and room[n - 2].has(x, y)
  })
}

// Returns the held places over layer n that have room for 0.3 mm all round, less a sample, and have
// no line of roof within 0.25 mm.
fn bare(layers: [Picture], room: [Picture], n: Int, lines: [Strip]) -> Picture {
  above = held(layers, room, n + 2)
  Picture.of(above.width, above.height, (x, y) => {
    above.has(x, y) and room[n].has_disc(x, y, 32) and not lines.any(line => line.is_roof_for(x, y))
  })
}

fn Strip.is_roof_for(self, x: Int, y: Int) -> Bool {
  (dx, dy) = (x - @left, y - y.clamp(@front, @back))
  @left == @right and dx * dx + dy * dy <= 25
}

// Returns the stretches along y that get an extra pillar. Those within 0.1 mm of one of a roof's
// lines go with that, and the others get their own, unless they're beside one of those.
fn stretches_to_carry(places: Picture) -> List<Strip> {
  var found = List<Strip>()
  for x in 4..places.width by 8 {
    on_line = stretches(places.height, y => [-2, -1, 0, 1, 2].any(dx => places.has(x + dx, y)), 1)
    for (front, back) in on_line { found.push(Strip { left: x, front, right: x, back }) }
    for (side, from, to) in [(x - 4, x - 4, x - 3), (x + 4, x + 3, x + 3)] {
      for (front, back) in stretches(
        places.height,
        y => places.has(from, y) or places.has(to, y),
        1,
      ) {
        if on_line.any(((first, last)) => first <= back and front <= last) { continue }
        found.push(Strip { left: side, front, right: side, back })
      }
    }
  }

  found
}

// Returns the numbers of the layers that `slice` warns of, given what `parts` returns.
pub fn unheld(layers: [Picture], bounds: Bounds, supports: Supports) -> List<Int> {
  (chosen, most) = (rooms(layers, bounds, supports), rooms(layers, bounds, :all))
  lines = support(layers, bounds, supports)
  List.filled_by(layers.size, n => n).filter(n => {
    n >= 2
      and (held(layers, chosen, n) != held(layers, most, n)
        or bare(layers, chosen, n - 2, lines[n - 2]).cells.has(true))
  })
}

// Returns the samples of each area that's connected along the axes, and has room for a wall.
pub fn Picture.pieces(self) -> List<List<(Int, Int)>> {
  var found = List<List<(Int, Int)>>(), left = copy self
  for start in 0..@cells.size {
    var piece = List<(Int, Int)>(), waiting: List<(Int, Int)> = [(start % @width, start / @width)]
    while waiting.pop() is some((x, y)) {
      if not left.has(x, y) { continue }
      left.cells[y * @width + x] = false
      piece.push((x, y))
      waiting.extend([(x - 1, y), (x + 1, y), (x, y - 1), (x, y + 1)])
    }

    if piece.any(((x, y)) => @has_disc(x, y, 18)) { found.push(piece) }
  }

  found
}

// Whether a piece is all overhang, and has no line of roof within 0.25 mm.
pub fn has_piece_in_midair(layer: Picture, below: Picture, lines: [Strip]) -> Bool {
  near = below.spread()
  layer.pieces().any(piece => {
    piece.all(((x, y)) => not near.has(x, y))
      and piece.all(((x, y)) => not lines.any(line => line.is_roof_for(x, y)))
  })
}

// Returns the numbers of the layers that have such a piece, given what `parts` returns.
pub fn in_midair(layers: [Picture], bounds: Bounds, supports: Supports) -> List<Int> {
  lines = support(layers, bounds, supports)
  List
    .filled_by(layers.size, n => n)
    .filter(n => n >= 2 and has_piece_in_midair(layers[n], layers[n - 1], lines[n - 2]))
}

// Returns the lines of support in each of those layers.
pub fn support(layers: [Picture], bounds: Bounds, supports: Supports) -> List<List<Strip>> {
  (room, middle) = (rooms(layers, bounds, supports), (bounds.high.y - bounds.low.y) / 100)
  var roofs = List.filled(layers.size, layers[0])
  for n in 1..layers.size - 2 {
    roofs[n] = held(layers, room, n + 2)
    if roofs[n].cells.has(true) {
      for _ in 0..8 { roofs[n] = roofs[n].spread() }
    }
  }

  usual = lines_under(roofs, room, supports, (_, _, y) => (y - middle) % 40 == 0)
  var extra = Set<(Int, Int, Int)>()
  for n in 1..layers.size - 2 {
    for strip in stretches_to_carry(bare(layers, room, n, usual[n])) {
      rows = List.filled_by(strip.back + 8, y => y).filter(y => (y - middle) % 8 == 0)
      row = rows.min_by(y => ((2 * y - strip.front - strip.back).abs(), -y)) else panic("no row")
      for x in strip.left - 20..=strip.left + 20 { extra.add((n, x, row)) }
    }
  }

  lines_under(roofs, room, supports, (n, x, y) => (y - middle) % 40 == 0 or extra.has((n, x, y)))
}

// `has_pillar` says whether one goes down from a sample of a layer's roof.
fn lines_under(
  roofs: [Picture],
  room: [Picture],
  supports: Supports,
  has_pillar: fn(Int, Int, Int) -> Bool,
) -> List<List<Strip>> {
  (width, height) = (room[0].width, room[0].height)
  var lines = List.filled(roofs.size, List<Strip>()), filled = copy room[0]
  for n in reverse 1..roofs.size - 2 {
    roof = roofs[n]
    filled = Picture.of(width, height, (x, y) => {
      room[n].has(x, y) and (filled.has(x, y) or (roof.has(x, y) and has_pillar(n, x, y)))
    })

    for y in 0..height {
      for (left, right) in stretches(width, x => filled.has(x, y) and not roof.has(x, y)) {
        lines[n].push(Strip { left, front: y, right, back: y })
      }
    }

    for x in 4..width by 8 {
      for (front, back) in stretches(height, y => room[n].has(x, y) and roof.has(x, y)) {
        lines[n].push(Strip { left: x, front, right: x, back })
      }
    }
  }

  for n in 2..roofs.size {
    lines[n] = lines[n].filter(line => {
      lines[n - 1].any(other => line.overlaps(other))
        or (supports is :all and not room[n - 1].has_all(line))
    })
  }

  lines
}

// Returns the G-code of the layers, without the job's opening and closing.
pub fn instructions(root: [u8], bounds: Bounds, height: i32, style: Style, loops: Int) -> Text {
  var text = "", number = 0
  for paths in plan(root, Grid.over(bounds, 50, height), style) {
    if number > 0 or not paths.is_empty() { number += 1 }
    if not paths.is_empty() {
      text.add("; layer {number}\nG0 Z{mm(number * height)} F9000\n")
    }

    if number == 1 and loops > 0 {
      text.add("; skirt\n{moves(whole_lines(skirt(bounds, loops)), bounds, height)}; end skirt\n")
    }

    text.add(moves(paths, bounds, height))
  }

  text
}

// Returns the skirt's loops, for a part that leaves room for them all on the bed.
fn skirt(bounds: Bounds, loops: Int) -> List<Route> {
  var routes = List<Route>()
  for beyond in reverse 0..loops {
    outside = 3000 + 400 * beyond
    low = -outside / 25
    right = (bounds.high.x - bounds.low.x + outside) / 25
    back = (bounds.high.y - bounds.low.y + outside) / 25
    routes.push([(low, low), (right, low), (right, back), (low, back), (low, low)])
  }

  routes
}

fn moves(paths: [Strand], bounds: Bounds, height: i32) -> Text {
  left = (printer.space_size - (bounds.high.x - bounds.low.x)) / 2
  front = (printer.space_size - (bounds.high.y - bounds.low.y)) / 2
  filament_per_length = F64(400 * height) / 1e9 / printer.filament_area
  filament_per_sample = F64(50 * 50 * height) / 1e9 / printer.filament_area
  var text = ""
  for (path, samples) in paths {
    for at, (x, y) in path {
      to = "X{mm(left + 25 * x)} Y{mm(front + 25 * y)}"
      if at == 0 {
        text.add("G0 {to} F9000\n")
        continue
      }

      (dx, dy) = (x - path[at - 1].0, y - path[at - 1].1)
      filament = if samples is some(counts) {
        F64(counts[at]) * filament_per_sample
      } else {
        F64(dx * dx + dy * dy).sqrt() * 25.0 * filament_per_length
      }

      units = (filament * 1e5).round().to_int() else panic("a move is on the bed")
      speed = if at == 1 { " F2400" } else { "" }
      text.add("G1 {to} E{units / 100_000}.{(units % 100_000).zero_pad(5)}{speed}\n")
    }
  }

  text
}

fn mm(micrometers: Int) -> Text { "{micrometers / 1000}.{(micrometers % 1000).zero_pad(3)}" }
