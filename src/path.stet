// Paths for the nozzle.

import ./grid { sample_width }

// Spots are half a sample's width apart. This is in micrometers.
pub const spacing = sample_width / 2

// The printer's bed is 10,000 spots across. Only the skirt goes below 0, by up to 264.
pub type Coordinate = i16 where -512 <= it < 1 << 14

// A place in a layer, counted from the front left corner of the part's bounds. The sample (0, 0)
// reaches from 0 to 2.
pub data Spot { x: Coordinate, y: Coordinate }

pub inline fn spot(x: Int, y: Int) -> Spot { Spot { x: i16(x), y: i16(y) } }

// Many paths, laid end to end.
pub type Paths { spots: List<Spot> = [], ends: List<u32> = [] }

pub fn Paths.new() -> Paths { Paths {} }

pub fn Paths.clear(edit self) {
  @spots.clear()
  @ends.clear()
}

pub fn Paths.is_empty(self) -> Bool { @ends.is_empty() }

pub inline fn Paths.push(edit self, next: Spot) { @spots.push(next) }

// Makes a path of the spots that were pushed since the last one ended.
pub inline fn Paths.end_path(edit self) { @ends.push(u32(@spots.size)) }

// There has to be one.
pub inline fn Paths.last(self) -> [Spot] {
  @spots[(@ends.get(@ends.size - 2) else 0)..@ends[@ends.size - 1]]
}

pub inline fn Paths.each<E>(self, visit: fn([Spot]) fails E) {
  var start: u32 = 0
  for end in @ends {
    visit(@spots[Int(start)..Int(end)])
    start = end
  }
}
