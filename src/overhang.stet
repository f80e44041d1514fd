// Goes up through a part's layers, and finds the overhangs that have room for support under them.

import ./bitmap { Bitmap }
import ./footprint { Footprint, is_farther_than }
import ./grid { Grid }
import ./toolpath { Layer }

// Support stops this many layers under what it holds.
pub const drop = 2

type Place = Int where 0 <= it < 4

// `places` says which footprints are those of the last four layers, from the lowest. A layer that
// repeats shares one. `number` is the last layer's in the G-code, or 0 below the part.
pub type Finder {
  footprints: [Footprint; 4],
  places: [Place; 4] = [0; 4],
  pub readonly number: Size = 0,
}

pub fn Finder.new(grid: Grid) -> Finder {
  nothing = Footprint.new(grid.columns, grid.rows)
  Finder { footprints: [nothing, nothing, nothing, nothing] }
}

// Fetches the next layer, and returns false if it's a repeat. The layer comes without its
// footprint.
pub fn Finder.climb(edit self, edit layer: Layer, fetch: fn(edit Layer) -> Bool) -> Bool {
  // The oldest footprint goes back for reuse, so layers that are kept for the skin don't hold one.
  next = (@places[3] + 1) % 4
  swap(edit layer.footprint, edit @footprints[next])
  is_new = fetch(edit layer)
  swap(edit layer.footprint, edit @footprints[next])
  @places = [@places[1], @places[2], @places[3], if is_new { next } else { @places[3] }]

  if @number > 0 or not @footprints[@places[3]].part.is_empty() { @number += 1 }
  is_new
}

// Returns the last layer's footprint, or that of one up to three below it.
pub fn Finder.footprint(self, down: Place) -> read Footprint { @footprints[@places[3 - down]] }

// Gives those of the last layer's overhangs that could be held. Whatever has room two layers under
// it is an overhang, as it's clear of the layer between.
pub fn Finder.find_overhangs(self, edit scratch: Bitmap, edit out: Bitmap) {
  is_repeat = @places[3] == @places[2]
  if is_repeat or @number <= drop { return out.squares.clear() }
  @keep_clear(@footprint(0).part, edit scratch, edit out)
}

// Whether a sample, two layers under the last one, is more than 0.6 mm from the part there, and
// more than 0.3 mm from it in the layers above and below.
pub spec fn Finder.is_clear(self, x: Int, y: Int) -> Bool {
  is_farther_than(6, @footprints[@places[0]].part, x, y)
    and is_farther_than(12, @footprints[@places[1]].part, x, y)
    and is_farther_than(6, @footprints[@places[2]].part, x, y)
}

// Gives the samples of `area` that are clear.
pub fn Finder.keep_clear(self, area: Bitmap, edit scratch: Bitmap, edit out: Bitmap) {
  claim every x: Int, y: Int {
    if out.is_set(x, y) { area.is_set(x, y) and @is_clear(x, y) }
  }

  out.clip_from(area, :outside, @footprints[@places[2]].near)
  scratch.clip_from(out, :outside, @footprints[@places[1]].around)
  out.clip_from(scratch, :outside, @footprints[@places[0]].near)
}
