// Plans layers on all the cores, and hands them to one of them in order. That one writes the
// G-code, and only plans a layer itself while it has nothing to write.

import cores
import tasks
import ./check
import ./grid { Grid }
import ./job { Job }
import ./model { Model }
import ./slab { Slab }
import ./toolpath { Layer, Pass, Planner }

// Each core may be this many layers ahead of the one that's being written.
const lead_per_core = 3

// Each chore comes with whatever it can reuse.
type Chore =
  | load(Size, Frozen<Slab>)                // prune the tree to this slab
  | plan(Size, Pass, Frozen<Slab>, Layer?)  // plan this layer

type Done = loaded(Size, Frozen<Slab>) | planned(Size, Layer)

type Next = chore(Chore) | wait | finished

// A layer that repeats the one below needs no chore.
type Entry = pending | repeat | ready(Layer)

// What the cores have to agree on. Slab n is kept at n % 2, so the next can be loaded while the
// current one is in use.
pub type Schedule {
  pass: Pass,
  layers: Size,  // How many this pass has.
  skin: Size,
  cores_used: Int,
  slabs: [Frozen<Slab>?; 2],
  slabs_started: Size = 0,
  layers_started: Size = 0,
  layers_taken: Size = 0,
  planned: Deque<Entry> = Deque(),  // It has a place for each layer that's started and not taken.
  under_way: Size = 0,              // This leaves out those that repeat.
  spare: List<Layer> = [],
}

pub locked port Board = Schedule { core_count, next, put, take_layer }

pub locked port Helpers = cores.Crew<()>

const changed = tasks.Notify.new()

// With supports, it goes through the part twice.
pub fn Schedule.new(root: [u8], job: Job, core_count: Int) -> Schedule {
  Job { grid, style, supports, .. } = job
  var schedule = Schedule {
    pass: :survey,
    layers: grid.layers,
    skin: style.skin,
    cores_used: min(core_count, grid.layers.ceil_div(slab.layers)),
    slabs: [Frozen.of(Slab.new(root, grid)), Frozen.of(Slab.new(root, grid))],
  }

  if supports is :off { schedule.start_printing() }
  schedule
}

fn Schedule.start_printing(edit self) {
  @pass = :print
  @layers += @skin
  (@slabs_started, @layers_started, @layers_taken) = (0, 0, 0)
}

// How many cores it's worth using.
pub fn Schedule.core_count(self) -> Int { @cores_used }

fn Schedule.next(edit self) -> Next {
  if @layers_started == @layers {
    return if @pass is :print { :finished } else { :wait }
  }

  // The slab before the current one has to be finished with, or its buffer would be copied.
  first = @slabs_started * slab.layers
  if first < @layers
      and @layers_started >= first - slab.layers / 2
      and @are_planned(first - slab.layers)
      and @slabs[@slabs_started % 2].take() is some(old_slab) {
    @slabs_started += 1
    return :chore(:load(@slabs_started - 1, old_slab))
  }

  number = @layers_started
  if @under_way >= lead_per_core * @cores_used or number >= first { return :wait }
  current = @slabs[number / slab.layers % 2] else return :wait
  @layers_started += 1
  @under_way += 1
  @planned.push_back(:pending)
  @skip_repeats()
  :chore(:plan(number, @pass, current, @spare.pop()))
}

fn Schedule.skip_repeats(edit self) {
  // A slab that's left from the survey doesn't count.
  while @layers_started < min(@layers, @slabs_started * slab.layers)
      and @slabs[@layers_started / slab.layers % 2] is some(current)
      and current.value.repeats(@layers_started) {
    @layers_started += 1
    @planned.push_back(:repeat)
  }
}

fn Schedule.are_planned(self, count: Int) -> Bool {
  for at in 0..count - @layers_taken {
    if @planned[at] is :pending { return false }
  }

  true
}

fn Schedule.put(edit self, take done: Done) {
  match take done {
    :loaded(number, loaded) => {
      @slabs[number % 2] = loaded
      @skip_repeats()
    }
    :planned(number, layer) => @planned[number - @layers_taken] = :ready(layer)
  }

  changed.wake_all()
}

// Swaps the next layer for one that's been finished with, and returns true. It returns false if the
// next is a repeat, and none if it isn't ready.
fn Schedule.take_layer(edit self, edit layer: Layer) -> Bool? {
  if @pass is :survey and @layers_taken == @layers {
    @start_printing()
    changed.wake_all()
  }

  if @planned.is_empty() or @planned[0] is :pending { return none }
  @layers_taken += 1
  some(:ready(planned)) = @planned.pop_front() else return false
  @under_way -= 1
  @spare.push(replace(edit layer, planned))
  changed.wake_one()
  true
}

pub type Worker { root: [u8], grid: Grid, planner: Planner }
  claim check.is_checked(@root)

pub fn Worker.new(root: [u8], job: Job) -> Worker {
  proved require check.is_checked(root)

  Worker { root, grid: job.grid, planner: Planner.new(root, job.grid, job.style.walls) }
}

// Starts the helpers, and returns the worker that's to fetch the layers. It does the chores of any
// helper that can't be started.
pub fn Worker.start(part: Model, job: Job) -> Worker {
  for _ in 1..Board.core_count() { _ = Helpers.start(()) }
  Worker.new(part.tree, job)
}

// Does chores until there are no more, or its task is canceled.
pub fn help(part: Model, job: Job) {
  var worker = Worker.new(part.tree, job)
  loop {
    var next = Next.wait
    _ = changed.wait_until(() => {
      next = Board.next()
      next is not :wait
    })

    :chore(chore) = take next else return
    Board.put(worker.work(chore))
  }
}

// Replaces a layer with the next one, or returns false if that's a repeat. It does chores until it
// can tell.
pub fn Worker.fetch(edit self, edit layer: Layer) -> Bool {
  loop {
    var taken: Bool? = none, next = Next.wait
    _ = changed.wait_until(() => {
      taken = Board.take_layer(edit layer)
      if taken is none { next = Board.next() }
      taken is not none or next is :chore(_)
    })

    if taken is some(is_new) { return is_new }
    :chore(chore) = take next else panic("nothing cancels the writer")
    Board.put(@work(chore))
  }
}

fn Worker.work(edit self, take chore: Chore) -> Done {
  match take chore {
    :load(number, old_slab) => {
      var loaded = old_slab
      loaded.edit_value(part => part.load(@root, @grid, number))
      :loaded(number, loaded)
    }
    :plan(number, pass, source, spare) => {
      var layer = spare else Layer.new(@grid)
      @plan(source, number, pass, edit layer)
      :planned(number, layer)
    }
  }
}

// This lets go of the slab before the layer is handed in.
fn Worker.plan(edit self, take source: Frozen<Slab>, number: Size, pass: Pass, edit layer: Layer) {
  @planner.plan(source.value, number, pass, edit layer)
}
