// The checkpoints from the start up to the engine's position, and how they're thinned. Their pages
// are in the Memory's undo log.

part proofs/checkpoints

import ./checkpoint { Checkpoint }
import ./machine { Machine }
import ./memory { Memory, are_marks, page_count }
import ./plain {
  Script, State, agree_before, depth_at, is_on_run, input_changes_nothing_earlier, state_at,
  stays_in,
}
import ./spacing { Spacing }

internal type History<M: Machine> {
  // The first `size` are the checkpoints, in order of position, and the first of those is the
  // start. The rest were dropped, and only hold places in `machines` that are free.
  checkpoints: List<Checkpoint>,
  internal readonly size: Size,
  // The checkpoints' registers, in no order. They can be large, so they're never moved.
  machines: List<M>,
  // Whether a checkpoint has been dropped since the log was last merged.
  has_dropped: Bool,
  interval: Size,
  // The most checkpoints that the budget has room for.
  internal readonly capacity: Size,
} where 1 <= size <= checkpoints.size
  claim @checkpoints.size <= @capacity and @capacity >= 2
  claim @machines.size == @checkpoints.size and has_own_machines(@checkpoints)

  // The start is never dropped or replaced.
  claim @checkpoints[0].position == 0
    and @checkpoints[0].mark == 0
    and @checkpoints[0].machine_index == 0
  claim every method { identical(@machines[0], (old @machines)[0]) }
  claim every method { @capacity == old @capacity }

  claim every later in 0..@size {
    every at in 0..later { @checkpoints[at].position < @checkpoints[later].position }
  }

internal fn History.new(machine: M, capacity: Size, interval: Size) -> History<M> {
  require capacity >= 2
  claim result.capacity == capacity and identical(result.machines[0], machine)
  claim result.size == 1 and result.checkpoints[0].lowest_depth == machine.call_depth()

  var checkpoints = List<Checkpoint>(), machines = List<M>()
  checkpoints.reserve_exact(capacity)
  machines.reserve_exact(capacity)
  lowest_depth = machine.call_depth()
  checkpoints.push(Checkpoint { position: 0, lowest_depth, machine_index: 0, mark: 0 })
  machines.push(machine)
  History { checkpoints, size: 1, machines, has_dropped: false, interval, capacity }
}

// The checkpoints that haven't been dropped.
fn History.kept(self) -> [Checkpoint] { @checkpoints[..@size] }

internal fn History.positions(self) -> List<Size> { @kept().map(checkpoint => checkpoint.position) }

// Adds a checkpoint, after thinning the others if that's needed.
internal fn History.add(edit self, position: Size, machine: M, edit memory: Memory) {
  proved require @fits(memory) and @newest() < position
  claim @fits(memory) and @newest() == position
  claim every script: Script<M> {
    if (old self).records(script, old memory)
        and is_on_run(script, position, State { machine, bytes: memory.bytes }) {
      @records(script, memory)
    }
  }

  claim every script: Script<M> {
    if (old self).knows_depths(script, position)
        and is_on_run(script, position, State { machine, bytes: memory.bytes }) {
      @knows_depths(script, position + 1)
    }
  }

  claim memory.bytes == old memory.bytes and memory.past[0] == (old memory.past)[0]

  if not @has_room(memory) { @thin(position, edit memory) }
  machine_index = @checkpoints.get(@size)?.machine_index else @machines.size
  mark = memory.begin_period()
  checkpoint = Checkpoint { position, lowest_depth: machine.call_depth(), machine_index, mark }
  if @size < @checkpoints.size {
    @checkpoints[@size] = checkpoint
    @machines[machine_index] = machine
  } else {
    @checkpoints.push(checkpoint)
    @machines.push(machine)
  }

  @size += 1
}

// Restores the last checkpoint that isn't after `target`, drops the later ones, and returns its
// position.
internal fn History.restore(edit self, target: Size, edit machine: M, edit memory: Memory) -> Size {
  proved require @fits(memory)
  claim @fits(memory) and memory.past[0] == (old memory.past)[0]
  claim every script: Script<M> {
    if (old self).records(script, old memory) { @records(script, memory) }
  }

  claim every script: Script<M> {
    if (old self).records(script, old memory) and (old self).knows_depths(script, 0) {
      @knows_depths(script, result + 1)
    }
  }

  claim memory.bytes == memory.past[@checkpoints[@size - 1].mark]
  claim result <= target
  claim result == @newest() and identical(machine, @machines[@checkpoints[@size - 1].machine_index])
  claim @size == old @size or (old @checkpoints)[@size].position > target

  @size = @kept().partition_point(checkpoint => checkpoint.position <= target)
  edit checkpoint = @checkpoints[@size - 1]
  machine = @machines[checkpoint.machine_index]
  checkpoint.lowest_depth = machine.call_depth()
  memory.undo_to(checkpoint.mark)
  checkpoint.position
}

// Records a call depth that the machine has had since the last checkpoint.
internal fn History.note_depth(edit self, depth: Int) {
  claim every memory: Memory {
    if (old self).fits(memory) { @fits(memory) }
  }

  claim every memory: Memory {
    every script: Script<M> {
      if (old self).records(script, memory) { @records(script, memory) }
    }
  }

  claim every script: Script<M> {
    every from: Int {
      every end: Int {
        if (old self).knows_depths(script, from) and stays_in(script, from, end, depth) {
          @knows_depths(script, end)
        }
      }
    }
  }

  edit last = @checkpoints[@size - 1]
  last.lowest_depth = min(last.lowest_depth, depth)
}

// Returns the end of the last gap in which the call depth was below `depth`.
internal fn History.end_of_last_gap_below(self, depth: Int, now: Size) -> Size? {
  proved require @newest() <= now
  claim (result else 0) <= now
  claim every script: Script<M> {
    if @knows_depths(script, now) { stays_in(script, result else 0, now, depth) }
  }

  // The gaps join up, so a bound on each of the last few is a bound on them together.
  prove every script: Script<M> {
    every from in 0..@size {
      if @knows_depths(script, now)
          and every i in from..@size { @checkpoints[i].lowest_depth >= depth } {
        stays_in(script, @checkpoints[from].position, now, depth)
      }
    }
  }

  at = try @kept().find_last_where(checkpoint => checkpoint.lowest_depth < depth)
  gap_end(@kept(), at, now)
}

fn gap_end(checkpoints: [Checkpoint], at: Size, now: Size) -> Size {
  checkpoints.get(at + 1)?.position else now
}

// How many pages the log may hold when a checkpoint is added. The machine might then write to every
// page before there's another chance to thin, so that many are held back.
fn page_limit(memory: Memory) -> Int { memory.capacity - page_count(memory.bytes.size) }

fn History.has_room(self, memory: Memory) -> Bool {
  @size < @capacity and memory.log_size <= page_limit(memory)
}

// A budget is tight if it may have room for fewer checkpoints than this. Below about 7, Spacing's
// usual rule made a walk back up to 10 times as slow as its rule for a tight budget, and above that
// they measured about the same. README.md's limits need the usual rule, and its smallest budget has
// room for 12 or more. This is a round number between the two.
const few_checkpoints = 10

// Either the checkpoints themselves may run out, or the pages, if each checkpoint has them all.
fn History.is_tight(self, memory: Memory) -> Bool {
  @capacity < few_checkpoints
    or page_limit(memory) < few_checkpoints * page_count(memory.bytes.size)
}

// Thinning walks all the checkpoints, so it frees a quarter of their room at once.
fn History.has_spare_checkpoints(self) -> Bool { 4 * @size <= 3 * @capacity }

// The same goes for the pages. The start's don't count as room, since no merge can free them.
fn History.has_spare_pages(self, memory: Memory) -> Bool {
  if @size == 1 { return true }

  // These are all of the start's pages. The Memory's `flagged_size` is the same after a merge, but
  // it leaves out any that no merge has been through.
  start_pages = @checkpoints[1].mark
  4 * (memory.log_size - start_pages) <= 3 * (page_limit(memory) - start_pages)
}

// Whether thinning should free pages, and not only checkpoints. A tight budget runs out of
// checkpoints in every few intervals, however little is written, and a dropped one's pages do no
// harm in the log. So they stay until their room is needed, or until an eighth of the entries that
// a merge would walk are new, so that their writes pay for it.
fn should_free_pages(memory: Memory) -> Bool {
  new_entries = memory.log_size - memory.merged_size
  entries_to_walk = memory.log_size - memory.flagged_size
  memory.log_size > page_limit(memory) or 8 * new_entries >= entries_to_walk
}

// Lowers the density until there's room to spare, or only the start is left. Either way there's
// room, since the start has at most one copy of each page, and the smallest budget holds two.
fn History.thin(edit self, now: Size, edit memory: Memory) {
  proved require @fits(memory)
  claim @is_thinned_from(old self, memory, old memory, now)
  claim @size < @capacity and memory.log_size <= page_limit(memory)

  // The budget is full by now, so it has no room for scratch space.
  claim never allocates

  frees_pages = should_free_pages(memory)
  var spacing = Spacing.new(@size, @interval, is_tight: @is_tight(memory))
  loop {
    decreases spacing.density
    invariant spacing.density > 0 or @size == 1
    invariant @size > 1 or @has_dropped or memory.log_size <= page_limit(memory)
    invariant @is_thinned_from(old self, memory, old memory, now)

    // A merge walks the log, so it waits until enough checkpoints have gone.
    if @has_spare_checkpoints() {
      if not frees_pages { return }
      if @has_dropped { @merge(edit memory) }
      if @has_spare_pages(memory) { return }
    }

    // By density 0, only the start is left, so this has already returned. But an importer's build
    // can't use the claims that show that, and would warn that the loop may not end.
    if spacing.density == 0 { return }
    spacing.widen()
    @drop_crowded(now, spacing)
  }
}

// Frees the pages that only the dropped checkpoints needed.
fn History.merge(edit self, edit memory: Memory) {
  proved require @can_restore(memory)
  claim if @size == 1 { memory.log_size <= page_limit(memory) }
  claim every now: Int { @is_thinned_from(old self, memory, old memory, now) }

  memory.merge(edit @checkpoints[..@size])
  @has_dropped = false
}

// Drops each checkpoint whose neighbors are close enough together, which is never the start.
fn History.drop_crowded(edit self, now: Size, spacing: Spacing) {
  claim if spacing.density == 0 { @size == 1 }
  claim @size <= old @size
  claim if @size == old @size { @checkpoints == old @checkpoints } else { @has_dropped }
  claim if old @has_dropped { @has_dropped }
  claim @newest() <= (old self).newest()
  claim every limit: Int {
    if are_marks(old @checkpoints, old @size, limit) { are_marks(@checkpoints, @size, limit) }
  }

  claim every at in 0..@size { @is_kept_from(at, old self) }
  claim every script: Script<M> {
    if (old self).knows_depths(script, now) { @knows_depths(script, now) }
  }

  claim every memory: Memory {
    every script: Script<M> {
      if (old self).records(script, memory) { @records(script, memory) }
    }
  }

  var kept = 1
  for at in 1..@size {
    invariant every script: Script<M> {
      if (old self).knows_depths(script, now) {
        (every i in 0..kept - 1 {
          covers(@checkpoints[i], script, @checkpoints[i + 1].position)
        })
          and covers(
            @checkpoints[kept - 1],
            script,
            if at < @size { (old @checkpoints)[at].position } else { now },
          )
      }
    }

    invariant every i in 0..kept { @is_kept_from(i, old self) }
    invariant 1 <= kept <= at and (kept < at or @checkpoints == old @checkpoints)
    invariant every i in at..@size { @checkpoints[i] == (old @checkpoints)[i] }

    // The ones that are kept stay in order.
    invariant every later in 0..kept {
      @checkpoints[later].position <= (old @checkpoints)[at - 1].position
        and every i in 0..later { @checkpoints[i].position < @checkpoints[later].position }
    }

    before = @checkpoints[kept - 1].position
    after = gap_end(@checkpoints[..@size], at, now)
    if spacing.is_crowded(before, @checkpoints[at].position, after, now) {
      depth = min(@checkpoints[kept - 1].lowest_depth, @checkpoints[at].lowest_depth)
      @checkpoints[kept - 1].lowest_depth = depth
      @has_dropped = true
      continue
    }

    @checkpoints.swap(kept, at)
    kept += 1
  }

  @size = kept
}
