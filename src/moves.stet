// Writes paths as the text of G-code moves. Most numbers are looked up, and stored as one word.

import ./marks { Extra }
import ./path { Paths, Spot }
import ./printer { space_size }
import ./units { Millimeters }

// These are in mm a minute.
const travel_speed = " F9000\n"
const print_speed = " F2400\n"

// Text is passed on in pieces of about this size, while it's still in the processor's cache.
const flush_size = 1 << 17

// No line is longer than this, even with the whole of the last word that's stored for it.
const line_room = 64

// The filament is looked up for a move of less than this along each axis.
const short_move = 64

// Up to seven characters, with the first in the lowest byte, and their number in the highest.
type Numeral = u64

// Where the spot (0, 0) is on the bed and how far apart spots are, in micrometers, and how many
// millimeters of filament it takes for a micrometer of line, and to cover one sample.
pub data Layout {
  left: Size,
  front: Size,
  spacing: Size,
  filament_per_length: F64,
  filament_per_sample: F64,
}

// `xs` and `ys` start `reach` spots before the spot (0, 0). `height` is the nozzle's, in
// micrometers.
pub type Writer {
  layout: Layout,
  reach: Size,
  xs: List<Numeral>,
  ys: List<Numeral>,
  filaments: List<Numeral>,
  out: List<u8>,
  size: Size = 0,
  pub readonly height: Size = 0,
}
  claim are_on_the_bed(@xs, @layout.left - @reach * @layout.spacing, @layout.spacing)
  claim are_on_the_bed(@ys, @layout.front - @reach * @layout.spacing, @layout.spacing)
  claim every pub method except [start_layer] { @height == old @height }

// Whether each numeral spells the place of its spot, and that's on the bed.
spec fn are_on_the_bed(numerals: [Numeral], start: Int, spacing: Int) -> Bool {
  every at, text in numerals {
    start + at * spacing <= space_size and spells(text, start + at * spacing, 3)
  }
}

// Whether the numeral is digits, with a point before the last `places`, and they make up the
// number.
spec fn spells(text: Numeral, units: Int, places: Int) -> Bool {
  size = Int(text >> 56)
  point = size - places - 1
  var total = 0
  for at in 0..7 {
    character = Int((text >> (8 * at)) & 0xff)
    if at == point {
      if character != '.' { return false }
    } else if at < size {
      if not ('0' <= character <= '9') { return false }
      total = 10 * total + (character - '0')
    }
  }

  0 < point and size <= 7 and total == units
}

// Paths may go from the spot (0, 0) to `corner`, and `reach` spots beyond those, but not off the
// bed.
pub fn Writer.new(layout: Layout, corner: Spot, reach: Size = 0) -> Writer {
  claim result.height == 0

  beyond = reach * layout.spacing
  Writer {
    layout,
    reach,
    xs: places_on_the_bed(layout.left - beyond, layout.spacing, corner.x + 2 * reach),
    ys: places_on_the_bed(layout.front - beyond, layout.spacing, corner.y + 2 * reach),
    filaments: List.filled_by(
      short_move * short_move,
      at => numeral<5>(layout.filament(at % short_move, at / short_move)),
    ),
    out: List.filled(flush_size + line_room, 0),
  }
}

fn places_on_the_bed(start: Size, spacing: Size, last: Int) -> List<Numeral> {
  claim are_on_the_bed(result, start, spacing)

  List.filled_by(
    min(last, (space_size - start).floor_div(spacing)) + 1,
    at => numeral<3>(start + at * spacing),
  )
}

// These are in hundred-thousandths of a millimeter.

inline fn Layout.filament(self, dx: Int, dy: Int) -> Size {
  in_units(F64(dx * dx + dy * dy).sqrt() * F64(@spacing) * @filament_per_length)
}

inline fn Layout.filament_to_cover(self, samples: u32) -> Size {
  in_units(F64(samples) * @filament_per_sample)
}

inline fn in_units(mm: F64) -> Size {
  (mm * 1e5).round().to_int(0, 1 << 32) else panic("a move is on the bed")
}

// Spells a whole number of thousandths, or of whatever the last of the places is.
inline fn numeral<places>(units: Size) -> Numeral {
  claim spells(result, units, places)

  var text: u64 = 0, rest = units, size = 0
  for _ in 0..places {
    text = (text << 8) | u64('0' + rest % 10)
    rest /= 10
  }

  text = (text << 8) | '.'
  while size == 0 or rest > 0 {
    text = (text << 8) | u64('0' + rest % 10)
    rest /= 10
    size += 1
  }

  if size + 1 + places > 7 { panic("a numeral has at most seven characters") }
  text | (u64(size + 1 + places) << 56)
}

// Raises the nozzle. It never goes down, so it stays above all that it has printed.
pub fn Writer.start_layer<E>(edit self, number: Int, height: Size, add: fn([u8]) fails E) {
  proved require @height < height <= space_size
  claim @height == height

  @height = height
  @add_lines("; layer {number}\nG0 Z{Millimeters.units(height).text()}{travel_speed}", add)
}

// Adds some lines that aren't a layer's. Other modules call this and not `add_lines`, so that a
// claim can tell their text from the writer's own, as the one on `gcode.write` does.
pub fn Writer.add_text<E>(edit self, text: Str, add: fn([u8]) fails E) { @add_lines(text, add) }

// This passes on the text so far if there's enough.
fn Writer.add_lines<E>(edit self, text: Str, add: fn([u8]) fails E) {
  if @size + text.size > flush_size { @flush(add) }
  @out[@size..@size + text.size].copy_from(text)
  @size += text.size
}

pub fn Writer.flush<E>(edit self, add: fn([u8]) fails E) {
  add(@out[..@size])
  @size = 0
}

// The move to each spot lays a whole line, unless `samples` says how many it's to cover.
pub inline fn Writer.add_path<E>(edit self, spots: [Spot], samples: [u32]?, add: fn([u8]) fails E) {
  // The nozzle isn't pressed against the bed.
  proved require @height > 0

  var done = 0
  while done < spots.size {
    if @size >= flush_size { @flush(add) }
    done = @add_moves(spots, samples, done)
  }
}

// Adds the paths between their marks, if there are any.
pub fn Writer.add_extra<E>(edit self, extra: Extra, paths: Paths, add: fn([u8]) fails E) {
  proved require @height > 0

  if paths.is_empty() { return }
  @add_lines("{extra.start}\n", add)
  paths.each(spots => @add_path(spots, none, add))
  @add_lines("{extra.end}\n", add)
}

// Goes on from one of the spots until the buffer is full, and returns the next spot's position.
simd fn Writer.add_moves(edit self, spots: [Spot], samples: [u32]?, start: Int) -> Int {
  // Each X and Y is taken from the tables.
  claim before put_target(_, _, x, y) { (old @xs).has(x) and (old @ys).has(y) }

  edit out = @out[..flush_size + line_room]
  (xs, ys, reach, filaments) = (@xs[..], @ys[..], @reach, @filaments[..short_move * short_move])
  var size = @size, at = start
  if at == 0 {
    edit line = out[size..size + line_room]
    end = put_target(edit line, "G0 X", xs[reach + spots[0].x], ys[reach + spots[0].y])
    size += put_text(edit line, end, travel_speed)
    at = 1
  }

  var from = spots[at - 1]
  while at < spots.size and size < flush_size {
    to = spots[at]
    edit line = out[size..size + line_room]
    var end =
      put_text(edit line, put_target(edit line, "G1 X", xs[reach + to.x], ys[reach + to.y]), " E")
    (dx, dy) = ((Int(to.x) - from.x).abs(), (Int(to.y) - from.y).abs())
    if samples is some(counts) {
      end = put_filament(edit line, end, @layout.filament_to_cover(counts[at]))
    } else if max(dx, dy) < short_move {
      end = put_numeral(edit line, end, filaments[dy * short_move + dx])
    } else {
      end = put_filament(edit line, end, @layout.filament(dx, dy))
    }

    size += if at == 1 {
      put_text(edit line, end, print_speed)
    } else {
      put_text(edit line, end, "\n")
    }

    from = to
    at += 1
  }

  @size = size
  at
}

// Each of these returns where what it wrote ends.

inline fn put_target(edit line: [u8], command: Str, x: Numeral, y: Numeral) -> Size {
  after_x = put_numeral(edit line, put_text(edit line, 0, command), x)
  put_numeral(edit line, put_text(edit line, after_x, " Y"), y)
}

// The longest moves take 10 mm or more, which is one digit too many for a numeral.
inline fn put_filament(edit line: [u8], at: Size, units: Size) -> Size {
  (tens, rest) = (units / 1_000_000, units % 1_000_000)
  line[at] = '0' + u8(tens)
  put_numeral(edit line, at + Int(tens > 0), numeral<5>(rest))
}

inline fn put_numeral(edit line: [u8], at: Size, number: Numeral) -> Size {
  line.store_le64(at, number)
  at + Int((number >> 56) & 7)
}

inline fn put_text(edit line: [u8], at: Size, text: Str) -> Size {
  line[at..at + text.size].copy_from(text)
  at + text.size
}
