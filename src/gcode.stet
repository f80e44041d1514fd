// Writes a part's paths as instructions for the printer.

import ./path { Spot }
import ./printer
import ./slicer { Grid }
import ./space { Bounds }
import ./toolpath { Style }

const pitch = printer.line_width / toolpath.samples_per_line
const travel_speed = " F9000"  // These are in mm a minute.
const print_speed = " F2400"
const flush_size = 1 << 16

const opening = "; sliced by flatslice\nG21\nG90\nM83\nM190 S60\nM109 S205\nG28\n"
const closing = "M104 S0\nM140 S0\nM84\n"

// This is in micrometers. A layer can't be taller than the nozzle is wide.
pub type LayerHeight = i32 where 50 <= it <= printer.line_width

pub table Unprintable | message: Str {
  too_large           | "the part doesn't fit in the printer, which takes 250 mm each way"
  too_thin            | "the part has nothing that's thick enough to print"
}

// `gaps` counts the layers that have nothing to print, between the lowest and highest that do.
pub data Job { layers: Int, gaps: Int }

// Centers the part on the bed, and stands it on its lowest layer that has anything to print.
pub fn write<E>(
  root: [u8],
  bounds: Bounds,
  layer_height: LayerHeight,
  style: Style,
  add: fn([u8]) fails E,
) -> Job fails E | Unprintable {
  if not fits(bounds, layer_height) { fail Unprintable.too_large }
  var writer = Writer {
    out: copy opening.bytes,
    left: (printer.space_size - (bounds.high.x - bounds.low.x)) / 2,
    front: (printer.space_size - (bounds.high.y - bounds.low.y)) / 2,
    filament_per_length: F64(printer.line_width * layer_height) / 1e9 / printer.filament_area,
  }

  var lowest: Int? = none, job = Job { layers: 0, gaps: 0 }
  toolpath.plan(root, Grid.over(bounds, pitch, layer_height), style, (layer, spots) => {
    if lowest is none { lowest = layer }
    number = layer - (lowest else layer) + 1
    if number > job.layers {
      job = Job { layers: number, gaps: job.gaps + number - job.layers - 1 }
      writer.start_layer(number, number * layer_height)
    }

    writer.add_path(spots)
    if writer.out.size >= flush_size {
      add(writer.out)
      writer.out.clear()
    }
  })

  if job.layers == 0 { fail Unprintable.too_thin }
  writer.out.extend(closing)
  add(writer.out)
  job
}

fn fits(bounds: Bounds, layer_height: LayerHeight) -> Bool {
  Bounds { low, high } = bounds

  // A layer is printed to its full height if the part reaches its middle.
  height = (high.z - low.z - layer_height / 2).round_up(layer_height)
  max(max(high.x - low.x, high.y - low.y), height) <= printer.space_size
}

// `left` and `front` are where the part's bounds start on the bed.
type Writer { out: List<u8>, left: Int, front: Int, filament_per_length: F64 }

fn Writer.start_layer(edit self, number: Int, z: Int) {
  @out.extend("; layer {number}\nG0 Z")
  add_decimal<3>(edit @out, z)
  @out.extend("{travel_speed}\n")
}

fn Writer.add_path(edit self, spots: [Spot]) {
  @start_move("G0", spots[0])
  @out.extend(travel_speed)
  @out.push('\n')
  for at in 1..spots.size {
    (dx, dy) = (Int(spots[at].x - spots[at - 1].x), Int(spots[at].y - spots[at - 1].y))
    filament = F64(dx * dx + dy * dy).sqrt() * F64(pitch / 2) * @filament_per_length
    @start_move("G1", spots[at])
    @out.extend(" E")
    add_decimal<5>(edit @out, (filament * 1e5).round().to_int() else panic("a move is on the bed"))
    if at == 1 { @out.extend(print_speed) }
    @out.push('\n')
  }
}

inline fn Writer.start_move(edit self, command: Str, to: Spot) {
  @out.extend(command)
  @out.extend(" X")
  add_decimal<3>(edit @out, @left + Int(to.x) * (pitch / 2))
  @out.extend(" Y")
  add_decimal<3>(edit @out, @front + Int(to.y) * (pitch / 2))
}

// Writes a whole number of thousandths, or of whatever the last of the places is.
inline fn add_decimal<places>(edit out: List<u8>, units: Size) {
  var digits = [u8(0); places], rest = units
  for at in reverse 0..places {
    digits[at] = '0' + u8(rest % 10)
    rest /= 10
  }

  rest.write_digits(10, digit => out.push(digit))
  out.push('.')
  out.extend(digits)
}
