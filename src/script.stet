// Compiles the modelling language that README.md describes. Each shape is written straight to the
// tree's bytes as it's read, so there's no syntax tree. A repeated shape is simply read again.

import scan { Scanner }
import ./check
import ./model { Model }
import ./placement { Direction, Placement, Vector, vector }
import ./solid { Shape }
import ./tree { Operation }

const micrometers_per_mm = 1000.0
const too_large = "the model would take more than 4 GiB"
const byte_order_mark = "\u{feff}"
const word_bytes = ascii_set_where(c => c > ' ' and c != 127 and c is not '{' | '}' | '#')

type Compiler { input: Scanner, out: List<u8> = [] }

// The shapes in a script are added together.
pub fn compile(text: Str) -> Model fails scan.ParseError {
  source = text.trim_prefix(byte_order_mark)
  var compiler = Compiler { input: scan.new(source, scan.Comments { line: "#" }) }
  start = tree.open_node(edit compiler.out)
  loop {
    compiler.shape(placement.identity()) catch TooDeep {} {
      fail compiler.input.error("shapes are nested too deeply")
    }

    if compiler.input.skip_to_token() is none { break }
  }

  tree.close_group(edit compiler.out, start, :add)
  Model.of(take compiler.out) catch e { panic("a script made a malformed tree: {e}") }
}

fn Compiler.shape(edit self, place: Placement) {
  max_depth check.max_levels - 1  // The script itself is a level too.

  (word, at) = @word()
  if Operation.from_name(word) is some(operation) { return @group(place, operation) }
  match word {
    "move" => @shape(place.moved(@offset()))
    "turn" => @shape(place.turned(@direction(), @number()))
    "scale" => @shape(place.scaled([@factor(), @factor(), @factor()]))
    "row" => {
      count = @count()
      step = @offset()
      @repeat(place, count, 0.0, step)
    }
    "ring" => {
      count = @count()
      @repeat(place, count, 360.0 / F64(count), [0.0; 3])
    }
    "spiral" => @repeat(place, @count(), @number(), [0.0, 0.0, @length()])
    else => @solid(place, word, at)
  }
}

fn Compiler.group(edit self, place: Placement, operation: Operation) {
  @input.expect_token("\{")
  start = tree.open_node(edit @out)
  @shape(place)
  others = if operation is :subtract { place.subtracted() } else { place }
  while not @input.eat_token("}") { @shape(others) }
  tree.close_group(edit @out, start, operation)
}

// Adds copies of the next shape, each turned around z and then moved a step further than the last.
fn Compiler.repeat(edit self, place: Placement, count: Int, degrees: F64, step: Vector) {
  start = tree.open_node(edit @out)
  before = @input
  for index in 0..count {
    @input = before
    copy_start = @out.size
    @shape(place.moved(vector(i => step[i] * F64(index))).turned(:z, degrees * F64(index)))

    // A count that's far too large is refused now, and not after it has filled the memory.
    if @out.size - copy_start > tree.max_size / count { fail before.error(too_large) }
  }

  tree.close_group(edit @out, start, :add)
}

fn Compiler.solid(edit self, place: Placement, word: Str, at: Size) {
  (shape, scale, ratio) = @dimensions(word, at)
  place.scaled(scale).add_leaf(edit @out, shape, ratio) catch misfit {
    fail @input.error_at(at, misfit.message)
  }

  if @out.size > tree.max_size { fail @input.error_at(at, too_large) }
}

// Reads a solid's sizes, and returns the unit shape, the scale and the ratio that give it.
fn Compiler.dimensions(edit self, word: Str, at: Size) -> (Shape, Vector, F64) {
  match word {
    "box" => (:box, [@size() / 2.0, @size() / 2.0, @size() / 2.0], 0.0)
    "sphere" => (:sphere, [@size(); 3], 0.0)
    "cylinder" => {
      radius = @size()
      (:cone, [radius, radius, @size() / 2.0], 0.0)
    }
    "cone" => {
      (bottom, top, height) = (@length(), @length(), @size())
      (narrow, wide) = (min(bottom, top), max(bottom, top))
      if narrow < 0.0 or wide == 0.0 {
        fail @input.error_at(at, "a cone needs one radius above 0, and neither below 0")
      }

      // The unit cone narrows upward, so one that widens is upside down.
      (:cone, [wide, wide, (height / 2.0).copysign(bottom - top)], (1.0 - narrow / wide) / 2.0)
    }
    "torus" => {
      (ring, tube) = (@size(), @size())
      (:torus, [tube; 3], ring / tube)
    }
    else => fail @input.error_at(at, "expected a shape")
  }
}

// Returns the next word, which is empty at a brace or the end, and where it starts.
fn Compiler.word(edit self) -> (Text, Size) {
  _ = @input.skip_to_token()
  at = @input.offset()
  (@input.eat_while(word_bytes), at)
}

fn Compiler.number_where(edit self, expected: Str, is_allowed: fn(F64) -> Bool) -> F64 {
  (word, at) = @word()
  if word.to_float() is some(number) and number.is_finite() and is_allowed(number) { return number }
  fail @input.error_at(at, "expected {expected}")
}

fn Compiler.number(edit self) -> F64 { @number_where("a number", _ => true) }

fn Compiler.factor(edit self) -> F64 { @number_where("a factor other than 0", n => n != 0.0) }

fn Compiler.length(edit self) -> F64 { @number() * micrometers_per_mm }

fn Compiler.size(edit self) -> F64 {
  @number_where("a size above 0", n => n > 0.0) * micrometers_per_mm
}

fn Compiler.offset(edit self) -> Vector { [@length(), @length(), @length()] }

fn Compiler.count(edit self) -> Int {
  (word, at) = @word()
  if word.to_int() is some(count) and count >= 1 { return count }
  fail @input.error_at(at, "expected a count of 1 or more")
}

fn Compiler.direction(edit self) -> Direction {
  (word, at) = @word()
  Direction.from_name(word) else fail @input.error_at(at, "expected x, y or z")
}
