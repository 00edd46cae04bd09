// The checkpoints from the start up to the engine's position, and how they're thinned. Their pages
// are in the Memory's undo log.

part proofs/checkpoints

import ./machine { Machine }
import ./memory { Memory, are_marks, page_count }
import ./plain { Script, State, agree_before, depth_at, is_on_run, share_past, state_at, stays_in }
import ./spacing { Spacing }

type Checkpoint {
  position: Size,
  // The lowest call depth from here up to the next checkpoint, or to the engine's position.
  lowest_depth: Int,
}

// The checkpoints are in order of position, and the first is the start.
internal type History<M: Machine> {
  checkpoints: List<Checkpoint>,
  // The checkpoints' registers, in no order. They can be large, so they're never moved.
  machines: List<M>,
  // Where each checkpoint's registers are in `machines`, and after those, the free places.
  slots: List<Size>,
  // Where each checkpoint's pages begin in the undo log. They end where the next one's begin.
  marks: List<Size>,
  // Whether a checkpoint has been dropped since the log was last merged.
  needs_merge: Bool,
  interval: Size,
  // The most checkpoints that the budget has room for.
  internal readonly capacity: Size,
}
  claim 1 <= @checkpoints.size <= @capacity and @capacity >= 2
  claim @marks.size == @checkpoints.size and @checkpoints.size <= @slots.size <= @capacity
  claim @machines.size == @slots.size and are_slots(@slots)

  // The start is never dropped or replaced.
  claim @checkpoints[0].position == 0 and @marks[0] == 0 and @slots[0] == 0
  claim every method { identical(@machines[0], (old @machines)[0]) }
  claim every method { @capacity == old @capacity }

  claim every later in 0..@checkpoints.size {
    every at in 0..later { @checkpoints[at].position < @checkpoints[later].position }
  }

internal fn History.new(machine: M, capacity: Size, interval: Size) -> History<M> {
  require capacity >= 2
  claim result.capacity == capacity and identical(result.machines[0], machine)
  claim result.checkpoints.size == 1 and result.checkpoints[0].lowest_depth == machine.call_depth()

  var checkpoints = List<Checkpoint>()
  var machines = List<M>()
  var slots = List<Size>()
  var marks = List<Size>()
  checkpoints.reserve_exact(capacity)
  machines.reserve_exact(capacity)
  slots.reserve_exact(capacity)
  marks.reserve_exact(capacity)
  checkpoints.push(Checkpoint { position: 0, lowest_depth: machine.call_depth() })
  machines.push(machine)
  slots.push(0)
  marks.push(0)
  History { checkpoints, machines, slots, marks, needs_merge: false, interval, capacity }
}

internal fn History.size(self) -> Size { @checkpoints.size }

internal fn History.positions(self) -> List<Size> {
  @checkpoints.map(checkpoint => checkpoint.position)
}

// Adds a checkpoint, after thinning the others if that's needed.
internal fn History.add(edit self, position: Size, machine: M, edit memory: Memory) {
  proved require @fits(memory) and @newest() < position
  claim @fits(memory) and @newest() == position
  claim every script: Script<M> {
    if (old self).records(script, old memory)
        and is_on_run(script, position, State { machine, bytes: memory.bytes }) {
      @records(script, memory)
    }
  }

  claim every script: Script<M> {
    if (old self).knows_depths(script, position)
        and is_on_run(script, position, State { machine, bytes: memory.bytes }) {
      @knows_depths(script, position + 1)
    }
  }

  claim memory.bytes == old memory.bytes and memory.past[0] == (old memory.past)[0]

  if not @has_room(memory) { @thin(position, edit memory) }
  if @slots.get(@checkpoints.size) is some(slot) {
    @machines[slot] = machine
  } else {
    @slots.push(@machines.size)
    @machines.push(machine)
  }

  @checkpoints.push(Checkpoint { position, lowest_depth: machine.call_depth() })
  @marks.push(memory.begin_period())
}

// Restores the last checkpoint that isn't after `target`, drops the later ones, and returns its
// position.
internal fn History.restore(edit self, target: Size, edit machine: M, edit memory: Memory) -> Size {
  proved require @fits(memory)
  claim @fits(memory) and memory.past[0] == (old memory.past)[0]
  claim every script: Script<M> {
    if (old self).records(script, old memory) { @records(script, memory) }
  }

  claim every script: Script<M> {
    if (old self).records(script, old memory) and (old self).knows_depths(script, 0) {
      @knows_depths(script, result + 1)
    }
  }

  claim memory.bytes == memory.past[@marks[@marks.size - 1]]
  claim result <= target
  claim @checkpoints.last() is some(last)
    and result == last.position
    and identical(machine, @machines[@slots[@checkpoints.size - 1]])
  claim @checkpoints.size == (old @checkpoints).size
    or (old @checkpoints)[@checkpoints.size].position > target

  count = @checkpoints.partition_point(checkpoint => checkpoint.position <= target)
  @checkpoints.truncate(count)
  @marks.truncate(count)
  edit checkpoint = @checkpoints[count - 1]
  machine = @machines[@slots[count - 1]]
  checkpoint.lowest_depth = machine.call_depth()
  memory.undo_to(@marks[count - 1])
  checkpoint.position
}

// Records a call depth that the machine has had since the last checkpoint.
internal fn History.note_depth(edit self, depth: Int) {
  edit last = @checkpoints[@checkpoints.size - 1]
  last.lowest_depth = min(last.lowest_depth, depth)
}

// Returns the end of the last gap in which the call depth was below `depth`.
internal fn History.end_of_last_gap_below(self, depth: Int, now: Size) -> Size? {
  proved require @newest() <= now
  claim (result else 0) <= now
  claim every script: Script<M> {
    if @knows_depths(script, now) { stays_in(script, result else 0, now, depth) }
  }

  // The gaps join up, so a bound on each of the last few is a bound on them together.
  prove every script: Script<M> {
    every from in 0..@checkpoints.size {
      if @knows_depths(script, now)
          and every i in from..@checkpoints.size { @checkpoints[i].lowest_depth >= depth } {
        stays_in(script, @checkpoints[from].position, now, depth)
      }
    }
  }

  at = try @checkpoints.find_last_where(checkpoint => checkpoint.lowest_depth < depth)
  gap_end(@checkpoints, at, now)
}

fn gap_end(checkpoints: [Checkpoint], at: Size, now: Size) -> Size {
  checkpoints.get(at + 1)?.position else now
}

// How many pages the log may hold when a checkpoint is added. The machine might then write to every
// page before there's another chance to thin, so that many are held back.
fn page_limit(memory: Memory) -> Int { memory.capacity - page_count(memory.bytes.size) }

fn History.has_room(self, memory: Memory) -> Bool {
  @checkpoints.size < @capacity and memory.log_size <= page_limit(memory)
}

// Whether there may be room for only a few checkpoints. No budget in README.md's table is tight.
fn History.is_tight(self, memory: Memory) -> Bool {
  @capacity < 10 or page_limit(memory) < 10 * page_count(memory.bytes.size)
}

// Thinning walks all the checkpoints, so it frees a quarter of their room at once.
fn History.has_spare_checkpoints(self) -> Bool { 4 * @checkpoints.size <= 3 * @capacity }

// The same goes for the pages. The start's don't count as room, since no merge can free them.
fn History.has_spare_pages(self, memory: Memory) -> Bool {
  require @marks.size > 1

  start_pages = @marks[1]
  4 * (memory.log_size - start_pages) <= 3 * (page_limit(memory) - start_pages)
}

// Lowers the density until there's room to spare, or only the start is left. Either way there's
// room, since the start has at most one copy of each page, and the smallest budget holds two.
fn History.thin(edit self, now: Size, edit memory: Memory) {
  proved require @fits(memory)
  claim @is_thinned_from(old self, memory, old memory, now)
  claim @checkpoints.size < @capacity and memory.log_size <= page_limit(memory)

  // The budget is full by now, so it has no room for scratch space.
  claim never allocates

  var spacing = Spacing.new(@checkpoints.size, @interval, is_tight: @is_tight(memory))
  while spacing.density > 0 and not @has_spare_checkpoints() {
    decreases spacing.density
    invariant @needs_merge or @marks == old @marks
    invariant @is_thinned_from(old self, memory, old memory, now)

    spacing.widen()
    @drop_crowded(now, spacing)
  }

  // A tight budget runs out of checkpoints in every few intervals, however little is written. A
  // dropped one's pages do no harm in the log, so they stay until enough new ones pay for a merge.
  if memory.log_size <= page_limit(memory) and not memory.is_worth_merging() { return }

  @merge(edit memory)
  while spacing.density > 0 and @checkpoints.size > 1 and not @has_spare_pages(memory) {
    decreases spacing.density
    invariant if @checkpoints.size == 1 { memory.log_size <= page_limit(memory) }
    invariant spacing.density > 0 or @checkpoints.size == 1
    invariant @has_spare_checkpoints()
    invariant @is_thinned_from(old self, memory, old memory, now)

    spacing.widen()
    @drop_crowded(now, spacing)
    @merge(edit memory)
  }
}

// Frees the pages that only the dropped checkpoints needed.
fn History.merge(edit self, edit memory: Memory) {
  proved require @can_restore(memory)
  claim @can_restore(memory) and memory.past[0] == (old memory.past)[0]
  claim if old @needs_merge and @checkpoints.size == 1 { memory.log_size <= page_limit(memory) }
  claim if not old @needs_merge { memory.log_size == old memory.log_size }
  claim every script: Script<M> {
    if (old self).records(script, old memory) { @records(script, memory) }
  }

  if @needs_merge { memory.merge(edit @marks) }
  @needs_merge = false
}

// Drops each checkpoint whose neighbors are close enough together, which is never the start.
fn History.drop_crowded(edit self, now: Size, spacing: Spacing) {
  claim if spacing.density == 0 { @checkpoints.size == 1 }
  claim @checkpoints.size <= old @checkpoints.size
  claim if @checkpoints.size == old @checkpoints.size { @marks == old @marks } else { @needs_merge }
  claim if old @needs_merge { @needs_merge }
  claim @newest() <= (old self).newest()
  claim every limit: Int {
    if are_marks(old @marks, limit) { are_marks(@marks, limit) }
  }

  claim every at in 0..@checkpoints.size { @is_kept_from(at, old self) }
  claim every script: Script<M> {
    if (old self).knows_depths(script, now) { @knows_depths(script, now) }
  }

  var kept = 1
  for at in 1..@checkpoints.size {
    invariant every script: Script<M> {
      if (old self).knows_depths(script, now) {
        (every i in 0..kept - 1 {
          covers(@checkpoints[i], script, @checkpoints[i + 1].position)
        })
          and covers(
            @checkpoints[kept - 1],
            script,
            if at < @checkpoints.size { (old @checkpoints)[at].position } else { now },
          )
      }
    }

    invariant every i in 0..kept { @is_kept_from(i, old self) }
    invariant 1 <= kept <= at and (kept < at or @marks == old @marks)
    invariant every i in at..@checkpoints.size {
      identical(@checkpoints[i], (old @checkpoints)[i])
        and @slots[i] == (old @slots)[i]
        and @marks[i] == (old @marks)[i]
    }

    // The ones that are kept stay in order.
    invariant every later in 0..kept {
      @checkpoints[later].position <= (old @checkpoints)[at - 1].position
        and every i in 0..later { @checkpoints[i].position < @checkpoints[later].position }
    }

    before = @checkpoints[kept - 1].position
    after = gap_end(@checkpoints, at, now)
    if spacing.is_crowded(before, @checkpoints[at].position, after, now) {
      depth = min(@checkpoints[kept - 1].lowest_depth, @checkpoints[at].lowest_depth)
      @checkpoints[kept - 1].lowest_depth = depth
      @needs_merge = true
      continue
    }

    @checkpoints[kept] = @checkpoints[at]
    @slots.swap(kept, at)
    @marks[kept] = @marks[at]
    kept += 1
  }

  @checkpoints.truncate(kept)
  @marks.truncate(kept)
}
