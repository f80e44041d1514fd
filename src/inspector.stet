// Looks at each layer on its way to being printed, for what `slice` warns of: a part that's too
// thin, pieces in midair and overhangs that aren't held.

import ./bitmap { Bitmap }
import ./flagged { Flagged }
import ./job { Job }
import ./midair { Search }
import ./overhang { Finder }
import ./room { Supports }
import ./support { Plan }
import ./thin { Tally }
import ./toolpath { Layer }

// `latest` is the last layer's tally, which stands for those that repeat it too.
pub type Inspector {
  supports: Supports,
  plan: read Plan,
  finder: Finder,
  search: Search,
  overhangs: Bitmap,
  scratch: Bitmap,
  latest: Tally = Tally {},
  pub readonly total: Tally = Tally {},
  pub readonly in_midair: Flagged? = none,
  pub readonly unheld: Flagged?,
}

pub fn Inspector.new(job: Job, plan: Plan) -> Inspector {
  blank = Bitmap.new(job.grid.columns, job.grid.rows)
  Inspector {
    supports: job.supports,
    plan,
    finder: Finder.new(job.grid),
    search: Search.new(job.grid),
    overhangs: blank,
    scratch: blank,
    unheld: plan.unheld,
  }
}

// Fetches the next layer, and returns false if it's a repeat.
pub fn Inspector.inspect(edit self, edit layer: Layer, fetch: fn(edit Layer) -> Bool) -> Bool {
  is_new = @finder.climb(edit layer, fetch)
  if is_new {
    @latest = layer.tally
    @look_for_pieces()

    // With supports, the plan has counted what they leave unheld.
    if @supports is :off { @look_for_overhangs() }
  }

  @total = @total.plus(@latest)
  is_new
}

fn Inspector.look_for_pieces(edit self) {
  number = @finder.number
  if number <= 1 { return }
  (part, below) = (@finder.footprint(0).part, @finder.footprint(1))
  if @search.finds_piece(part, below, @plan.roofs_under(number)) {
    @in_midair = flagged.with_layer(@in_midair, number)
  }
}

fn Inspector.look_for_overhangs(edit self) {
  @finder.find_overhangs(edit @scratch, edit @overhangs)
  if not @overhangs.is_empty() { @unheld = flagged.with_layer(@unheld, @finder.number) }
}
