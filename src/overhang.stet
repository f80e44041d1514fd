// Goes up through a part's layers, and finds the overhangs that have room for support under them.

import ./bitmap { Bitmap }
import ./footprint { Footprint }
import ./grid { Grid }
import ./toolpath { Layer }

// Support stops this many layers under what it holds.
pub const drop = 2

// How many layers have an overhang that isn't held and could be, and the lowest of them.
pub data Unheld { layers: Int, first: Int }

// `places` says which footprints are those of the last four layers, from the lowest. A layer that
// repeats shares one. `number` is the last layer's in the G-code, or 0 below the part.
pub type Finder {
  footprints: List<Footprint>,
  places: [Size; 4] = [0; 4],
  holdable: Bitmap,
  scratch: Bitmap,
  pub readonly number: Size = 0,
  pub readonly unheld: Unheld? = none,
}

pub fn Finder.new(grid: Grid) -> Finder {
  blank = Bitmap.new(grid.columns, grid.rows)
  Finder {
    footprints: List.filled(4, Footprint.new(grid.columns, grid.rows)),
    holdable: blank,
    scratch: blank,
  }
}

// Fetches the next layer, and returns false if it's a repeat. The layer comes without its
// footprint.
pub fn Finder.climb(edit self, edit layer: Layer, fetch: fn(edit Layer) -> Bool) -> Bool {
  // The oldest footprint goes back for reuse, so layers that are kept for the skin don't hold one.
  next = (@places[3] + 1) % 4
  swap(edit layer.footprint, edit @footprints[next])
  is_new = fetch(edit layer)
  swap(edit layer.footprint, edit @footprints[next])
  @places = [@places[1], @places[2], @places[3], if is_new { next } else { @places[3] }]

  if @number > 0 or not @footprints[@places[3]].part.is_empty() { @number += 1 }
  if is_new and @number > drop { @find_overhangs() }
  is_new
}

// Whatever has room two layers under it is an overhang, as it's clear of the layer between.
fn Finder.find_overhangs(edit self) {
  keep_clear(@footprints[@places[3]].part, @footprints, @places, edit @scratch, edit @holdable)
  if not @holdable.is_empty() {
    @unheld = Unheld { layers: (@unheld?.layers else 0) + 1, first: @unheld?.first else @number }
  }
}

// Gives the samples of `area` that are far enough from the part, two layers under the last one.
fn keep_clear(
  area: Bitmap,
  footprints: [Footprint],
  places: [Size; 4],
  edit scratch: Bitmap,
  edit out: Bitmap,
) {
  out.clip_from(area, :outside, footprints[places[2]].near)
  scratch.clip_from(out, :outside, footprints[places[1]].around)
  out.clip_from(scratch, :outside, footprints[places[0]].near)
}
