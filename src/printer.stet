// The simulated printer. It follows G-code a line at a time, and stops at any of the faults below.
// It only knows millimeters, absolute positions and relative extrusion.

import math { pi }
import ./marks { Extra }
import ./space { Bounds, Point }

// These are in micrometers. The printer's space is a cube, with the bed as its floor.
pub const space_size = 250_000
pub const line_width = 400
const filament_diameter = 1.75  // mm
pub const filament_area = pi * filament_diameter * filament_diameter / 4.0

const melting_point = 170.0

// The printer only heeds the marks of support, so the skirt counts with the part.
pub type Plastic = part | support

pub table Fault   | message: Str {
  unknown_command | "the printer doesn't know this command"
  bad_value       | "a value is missing, repeated, unknown or out of range"
  not_homed       | "the nozzle moves before it has been homed"
  out_of_space    | "the nozzle would leave the printer's space"
  collision       | "the nozzle would go below the top of what it has printed"
  blocked         | "the nozzle extrudes while it's pressed against the bed"
  cold            | "the nozzle extrudes while it's cold"
  left_hot        | "the file ends with the nozzle still hot, so it may be cut short"
  not_relative    | "the nozzle extrudes before M83 has made its amounts relative"
  bed_left_hot    | "the file ends with the bed still heated, so it may be cut short"
}

pub type Printer {
  position: Point? = none,    // It's unknown until the printer is homed.
  is_released: Bool = false,  // M84 turns the motors off, and then the position can't be trusted.
  is_relative: Bool = false,
  mm_per_minute: F64 = 1200.0,
  bed: F64 = 0.0,          // What it was last set to.
  heater: F64 = 0.0,       // What the nozzle was last set to.
  temperature: F64 = 0.0,  // What it has surely reached.

  pub readonly printed: Bounds? = none,  // This is around the nozzle's path while it extruded.
  pub readonly layers: Int = 0,
  pub readonly plastic: Plastic = :part,
  pub readonly filament_mm: F64 = 0.0,
  pub readonly support_mm: F64 = 0.0,  // How much of that filament is support.
  pub readonly seconds: F64 = 0.0,
}
  // The nozzle is never below any plastic.
  claim if @printed is some(plastic) {
    @position is some(nozzle) and nozzle.z >= plastic.high.z - 1
  }

pub fn Printer.new() -> Printer { Printer {} }

data Values {
  x: F64? = none,
  y: F64? = none,
  z: F64? = none,
  e: F64? = none,
  f: F64? = none,
  s: F64? = none,
}

// Follows one line, and returns the ends of the strand of plastic that it lays, if any.
pub fn Printer.obey(edit self, line: [u8]) -> (Point, Point)? fails Fault {
  if line.trim() == Extra.support.start { @plastic = :support }
  if line.trim() == Extra.support.end { @plastic = :part }
  (command, rest) = line.cut(';').0.trim().cut(' ')
  words = rest else ""
  match command {
    "G0" | "G1" => return @move(read_values(words, "XYZEF"))
    "" | "G21" | "G90" => _ = read_values(words, "")
    "M83" => {
      _ = read_values(words, "")
      @is_relative = true
    }
    "M84" => {
      _ = read_values(words, "")
      @is_released = true
    }
    "G28" => {
      _ = read_values(words, "")
      if @printed is not none { fail :collision }
      @position = Point { x: 0, y: 0, z: 0 }
      @is_released = false
    }
    "M104" | "M109" => {
      @heater = read_degrees(words)
      waits_for_heat = command == "M109"
      @temperature = if waits_for_heat { @heater } else { min(@temperature, @heater) }
    }
    "M140" | "M190" => @bed = read_degrees(words)
    else => fail :unknown_command
  }

  none
}

pub fn Printer.finish(self) fails Fault {
  if @heater >= melting_point { fail :left_hot }

  // A job that prints nothing is refused for that instead.
  if @bed > 0.0 and @printed is not none { fail :bed_left_hot }
}

fn Printer.move(edit self, values: Values) -> (Point, Point)? fails Fault {
  from = @position else fail :not_homed
  to = Point {
    x: target(values.x, from.x),
    y: target(values.y, from.y),
    z: target(values.z, from.z),
  }

  extruded = values.e else 0.0
  speed = values.f else @mm_per_minute
  if not (0.0 <= extruded <= 1000.0 and 1.0 <= speed <= 30_000.0) { fail :bad_value }
  top = if @printed is some(bounds) { bounds.high.z - 1 } else { 0 }
  if to.z < top or (extruded > 0.0 and to.z < from.z) { fail :collision }
  if extruded > 0.0 and @temperature < melting_point { fail :cold }
  if extruded > 0.0 and min(from.z, to.z) == 0 { fail :blocked }
  if @is_released { fail :not_homed }
  if extruded > 0.0 and not @is_relative { fail :not_relative }

  @position = to
  @mm_per_minute = speed
  @seconds += max(distance(from, to) / 1000.0, extruded) / speed * 60.0
  if extruded == 0.0 { return none }

  strand = around(from).hull(around(to))
  @printed = (@printed else strand).hull(strand)
  @layers += Int(to.z > top)
  @filament_mm += extruded
  if @plastic is :support { @support_mm += extruded }
  (from, to)
}

fn target(mm: F64?, current: i32) -> i32 fails Fault {
  wanted = mm else return current
  i32((wanted * 1000.0).round().to_int(0, space_size) else fail :out_of_space)
}

pub fn distance(a: Point, b: Point) -> F64 {
  (F64(a.x - b.x).powi(2) + F64(a.y - b.y).powi(2) + F64(a.z - b.z).powi(2)).sqrt()
}

fn around(point: Point) -> Bounds {
  Bounds { low: point, high: Point { x: point.x + 1, y: point.y + 1, z: point.z + 1 } }
}

fn read_degrees(words: [u8]) -> F64 fails Fault {
  if read_values(words, "S").s is some(degrees) and 0.0 <= degrees <= 300.0 { return degrees }
  fail :bad_value
}

fn read_values(words: [u8], allowed_letters: [u8]) -> Values fails Fault {
  var values = Values {}
  for word in words.words() {
    number = word[1..].to_float() else fail :bad_value
    if not allowed_letters.has(word[0]) { fail :bad_value }
    earlier = match word[0] {
      'X' => replace(edit values.x, number)
      'Y' => replace(edit values.y, number)
      'Z' => replace(edit values.z, number)
      'E' => replace(edit values.e, number)
      'F' => replace(edit values.f, number)
      else => replace(edit values.s, number)
    }

    if earlier is not none { fail :bad_value }
  }

  values
}
