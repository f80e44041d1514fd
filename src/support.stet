// Plans the support: a roof under each overhang that's held, and the pillars that carry it. What's
// in a layer depends on all those above, so this goes through the whole part before any is written.
// It keeps each layer as runs, which are small.

import ./bitmap { Bitmap }
import ./flagged { Flagged }
import ./grid { samples_per_line }
import ./job { Job }
import ./overhang { Finder }
import ./path { Paths, Spot }
import ./roof { Roof, halfway }
import ./room { Room }
import ./runs { Run, are_within }
import ./toolpath { Layer }
import ./tracks { Tracks }

// These are in samples. The rows that may have pillars are a line's width apart, and every fifth is
// a usual one. An extra pillar goes `extra_reach` to each side of the line that it's to carry.
const pillar_spacing = 5 * samples_per_line
const extra_reach = pillar_spacing / 2

// So are these. A line lies over the samples that are up to `half_width` from its middle.
const shortest_run = samples_per_line / 2
const half_width = samples_per_line / 2 - 1

// Some lines of one layer. Pillars run along x, and roofs along y.
pub data Level { pillars: List<Run> = [], roofs: List<Run> = [] }

// The first level is on the bed. There's one for every layer that could have support.
pub data Plan { levels: List<Level>, unheld: Flagged? }

// Gives the paths of the layer with that number in the G-code, which go between the middles of
// samples.
pub fn Plan.paths_in(self, number: Int, edit out: Paths) {
  out.clear()
  level = @levels.get(number - 1) else return
  add_back_and_forth(level.pillars, (along, across) => path.spot(along, across), edit out)
  add_back_and_forth(level.roofs, (along, across) => path.spot(across, along), edit out)
}

// Returns the lines of roof that would hold up the layer with that number.
pub fn Plan.roofs_under(self, number: Int) -> [Run] {
  level = @levels.get(number - overhang.drop - 1) else return []
  level.roofs
}

fn add_back_and_forth(lines: [Run], spot: fn(Int, Int) -> Spot, edit out: Paths) {
  for count, line in lines.chunks_by(run => run.line) {
    is_forward = count % 2 == 0
    for at in 0..line.size {
      run = line[if is_forward { at } else { line.size - 1 - at }]
      for end in if is_forward { [run.first, run.last] } else { [run.last, run.first] } {
        out.push(spot(2 * end + 1, 2 * run.line + 1))
      }

      out.end_path()
    }
  }
}

// All that's kept of a layer on the way up. `needed` has the stretches of roof that the overhangs
// can't do without, in no order. Each is on one of the roof's lines, or `halfway` between two if
// either will do. Of the pillars' rows, `roofed` has what's in a roof, and `open` the rest of the
// room. `footings` is where the layer below has no room, so that a line there stands on the bed or
// the part. `holds_all` is false if only `all` has room under one of the overhangs.
data Site {
  roofs: List<Run>,
  needed: List<Run>,
  roofed: List<Run>,
  open: List<Run>,
  footings: Level,
  holds_all: Bool,
}

// `fetch` is asked for each layer in turn. It returns false if the layer repeats the one below.
// A job without supports has an empty plan, for which no layer is fetched.
pub fn plan(job: Job, fetch: fn(edit Layer) -> Bool) -> Plan {
  if job.supports is :off { return Plan { levels: [], unheld: none } }

  Job { bounds, grid, .. } = job
  middle_row = (bounds.high.y - bounds.low.y) / 2 / grid.pitch
  var finder = Finder.new(grid), surveyor = Surveyor.new(job, middle_row)
  var layer = Layer.new(grid), sites = List<Site>()
  for _ in 0..grid.layers {
    _ = finder.climb(edit layer, fetch)
    if finder.number > overhang.drop { sites.push(surveyor.survey(finder)) }
  }

  levels = build(sites, middle_row)
  Plan { levels, unheld: count_unheld(levels, sites) }
}

// It goes by the lines that are laid, so no roof that's needed can be left out without a warning.
fn count_unheld(levels: [Level], sites: [Site]) -> Flagged? {
  claim if result is none {
    every at, site in sites { site.holds_all and are_laid(site.needed, levels[at].roofs) }
  }

  var unheld: Flagged? = none
  for at, site in sites {
    if not site.holds_all or not site.missing_from(levels[at]).is_empty() {
      unheld = flagged.with_layer(unheld, at + 1 + overhang.drop)
    }
  }

  unheld
}

// Whether a line goes the whole length of each stretch, no more than half a line's width from it.
spec fn are_laid(stretches: [Run], lines: [Run]) -> Bool {
  every run in stretches {
    any line in lines {
      run.line - 4 <= line.line <= run.line + 4
        and line.first <= run.first
        and run.last <= line.last
    }
  }
}

// Returns the stretches of roof that are needed, and aren't laid.
fn Site.missing_from(self, level: Level) -> List<Run> {
  claim if result.is_empty() { are_laid(@needed, level.roofs) }

  @needed.filter(run => {
    not runs.has_all(level.roofs, run.line - halfway, run.line + halfway, run.first, run.last)
  })
}

// Extra pillars are only added for the roofs that are needed, and that the usual ones don't carry.
fn build(sites: [Site], middle_row: Int) -> List<Level> {
  claim result.size == sites.size and are_sound(result, sites)

  var tops =
    sites.map(site => site.roofed.filter(run => (run.line - middle_row) % pillar_spacing == 0))
  levels = stack(sites, tops)
  var has_extras = false
  for at, site in sites {
    missing = site.missing_from(levels[at])
    if missing.is_empty() { continue }
    extras = runs.intersection(rows_across(missing, middle_row), site.roofed)
    tops[at] = runs.union(tops[at], extras)
    has_extras = true
  }

  if has_extras { stack(sites, tops) } else { levels }
}

// Returns a run across each stretch, in the row that's nearest to its middle. That's within 0.2 mm,
// so the row has room there.
fn rows_across(stretches: [Run], middle_row: Int) -> List<Run> {
  across = stretches.map(run => {
    farthest = (run.first + run.last + samples_per_line) / 2
    row = farthest - (farthest - middle_row).floor_mod(samples_per_line)
    Run { line: i16(row), first: run.line - extra_reach, last: run.line + extra_reach }
  })

  runs.tidied(across)
}

// `tops` has the runs of each layer's roof that pillars go down from.
fn stack(sites: [Site], tops: [List<Run>]) -> List<Level> {
  claim result.size == sites.size and are_sound(result, sites)

  pillars = lower_pillars(sites, tops)
  var levels = List<Level>()
  for at, site in sites {
    levels.push(resting(pillars[at], site, levels.last() else Level {}))
  }

  levels
}

spec fn are_sound(levels: [Level], sites: [Site]) -> Bool {
  levels.size <= sites.size and every at, level in levels {
    is_sound(level, sites[at], if at == 0 { Level {} } else { levels[at - 1] })
  }
}

// Whether no line leaves the layer's room, and none starts in midair.
spec fn is_sound(level: Level, site: Site, below: Level) -> Bool {
  are_within(level.pillars, site.open)
    and are_within(level.roofs, site.roofs)
    and are_carried(level.pillars, site.footings.pillars, below.pillars, below.roofs)
    and are_carried(level.roofs, site.footings.roofs, below.roofs, below.pillars)
}

spec fn are_carried(lines: [Run], footings: [Run], parallel: [Run], crossing: [Run]) -> Bool {
  every run in lines {
    (any other in footings { shares_a_sample(run, other) })
      or (any other in parallel { shares_a_sample(run, other) })
      or (any other in crossing { reaches(run, other.line) and reaches(other, run.line) })
  }
}

spec fn shares_a_sample(a: Run, b: Run) -> Bool {
  a.line == b.line and a.first <= b.last and b.first <= a.last
}

// Whether the run comes to less than half a line's width from a line that's across it.
spec fn reaches(run: Run, across: Int) -> Bool { run.first - 4 < across < run.last + 4 }

// Returns each layer's pillars. They go down from their tops until they first have no room, and any
// roof on the way replaces them.
fn lower_pillars(sites: [Site], tops: [List<Run>]) -> List<List<Run>> {
  claim result.size == sites.size
  claim every at, site in sites { are_within(result[at], site.open) }

  var pillars = List.filled(sites.size, List<Run>()), load = List<Run>()
  for at, site in reverse sites {
    pillars[at] = runs.intersection(load, site.open)
    load = runs.union(pillars[at], runs.union(tops[at], runs.intersection(load, site.roofed)))
  }

  pillars
}

// Returns those of a layer's lines that are long enough to print, and rest on something.
fn resting(pillars: [Run], site: Site, below: Level) -> Level {
  claim if are_within(pillars, site.open) { is_sound(result, site, below) }

  Level {
    pillars: pillars.filter(run => {
      is_printable(run) and rests(run, site.footings.pillars, below.pillars, below.roofs)
    }),
    roofs: site.roofs.filter(run => {
      is_printable(run) and rests(run, site.footings.roofs, below.roofs, below.pillars)
    }),
  }
}

fn is_printable(run: Run) -> Bool { run.last - run.first + 1 >= shortest_run }

fn rests(run: Run, footings: [Run], parallel: [Run], crossing: [Run]) -> Bool {
  (line, first, last) = (Int(run.line), Int(run.first), Int(run.last))
  runs.has_any(parallel, line, line, first, last)
    or runs.has_any(footings, line, line, first, last)
    or runs.has_any(
      crossing,
      first - half_width,
      last + half_width,
      line - half_width,
      line + half_width,
    )
}

// Goes up through the layers that could have support.
type Surveyor { room: Room, overhangs: Bitmap, roof: Roof, scratch: Bitmap, tracks: Tracks }

fn Surveyor.new(job: Job, middle_row: Size) -> Surveyor {
  Job { bounds, grid, supports, .. } = job
  Surveyor {
    room: Room.new(bounds, grid, supports),
    overhangs: Bitmap.new(grid.columns, grid.rows),
    roof: Roof.new(grid),
    scratch: Bitmap.new(grid.columns, grid.rows),
    tracks: Tracks.new(grid, middle_row % samples_per_line),
  }
}

fn Surveyor.survey(edit self, finder: Finder) -> Site {
  finder.find_overhangs(edit @scratch, edit @overhangs)
  @room.rise(finder)
  @scratch.clip_from(@overhangs, :outside, @room.here)
  holds_all = @scratch.is_empty()

  @roof.spread_under(@overhangs, @room.here)
  needed = @roof.find_needed(@overhangs, edit @tracks)
  footings = @find_footings()
  @scratch.clip_from(@room.here, :outside, @roof.area)
  Site {
    roofs: @tracks.along_y(@roof.area),
    needed,
    roofed: @tracks.along_x(@roof.area),
    open: @tracks.along_x(@scratch),
    footings,
    holds_all,
  }
}

fn Surveyor.find_footings(edit self) -> Level {
  @scratch.clip_from(@room.here, :outside, @room.below)
  pillars = @tracks.along_x(@scratch)
  @scratch.clip_from(@roof.area, :outside, @room.below)
  Level { pillars, roofs: @tracks.along_y(@scratch) }
}
