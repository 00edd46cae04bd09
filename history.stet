// The checkpoints from the start up to the present, and how they're thinned. Their pages are in the
// Memory's undo log.

import ./machine { Machine }
import ./memory { Memory, page_count }

// A density is in these fractions of 1, since a tight budget needs gaps far wider than their age.
const density_unit = 4096

type Checkpoint<M: Machine> { position: Size, machine: M }

// The checkpoints are in order of position, and the first is the start.
internal type History<M: Machine> {
  checkpoints: List<Checkpoint<M>>,
  // Where each checkpoint's pages begin in the undo log. They end where the next one's begin.
  marks: List<Size>,
  // The most checkpoints that the budget has room for.
  capacity: Size,
}

internal fn History.new(machine: M, capacity: Size) -> History<M> {
  var checkpoints = List<Checkpoint<M>>(), marks = List<Size>()
  checkpoints.reserve_exact(capacity)
  marks.reserve_exact(capacity)
  checkpoints.push(Checkpoint { position: 0, machine })
  marks.push(0)
  History { checkpoints, marks, capacity }
}

internal fn History.size(self) -> Size { @checkpoints.size }

internal fn History.positions(self) -> List<Size> {
  @checkpoints.map(checkpoint => checkpoint.position)
}

// Adds a checkpoint, after thinning the others if that's needed. If the budget only has room for
// the start, this adds none.
internal fn History.add(edit self, position: Size, machine: M, edit memory: Memory) {
  if not @has_room(memory) { @thin(position, edit memory) }
  if not @has_room(memory) { return }
  @checkpoints.push(Checkpoint { position, machine })
  @marks.push(memory.begin_period())
}

// Restores the last checkpoint that isn't after `target`, drops the later ones, and returns its
// position.
internal fn History.restore(edit self, target: Size, edit machine: M, edit memory: Memory) -> Size {
  count = @checkpoints.partition_point(checkpoint => checkpoint.position <= target)
  @checkpoints.truncate(count)
  @marks.truncate(count)
  checkpoint = @checkpoints[count - 1]
  machine = checkpoint.machine
  memory.undo_to(@marks[count - 1])
  checkpoint.position
}

// How many pages the log may hold when a checkpoint is added. The machine might then write to every
// page before there's another chance to thin, so that many are held back.
fn page_limit(memory: Memory) -> Int { memory.capacity - page_count(memory.bytes.size) }

fn History.has_room(self, memory: Memory) -> Bool {
  @checkpoints.size < @capacity and memory.log_size <= page_limit(memory)
}

// Whether a quarter of the room is free. Thinning walks the whole log, so it frees that much at
// once. The start's pages don't count as room, since no merge can free them.
fn History.has_slack(self, memory: Memory) -> Bool {
  start_pages = @marks.get(1) else memory.log_size
  4 * @checkpoints.size <= 3 * @capacity
    and 4 * (memory.log_size - start_pages) <= 3 * (page_limit(memory) - start_pages)
}

// Lowers the density until there's slack, or only the start is left.
fn History.thin(edit self, now: Size, edit memory: Memory) {
  var density = @checkpoints.size * density_unit
  while density > 0 and @checkpoints.size > 1 and not @has_slack(memory) {
    density = density * 3 / 4
    count = @checkpoints.size
    @drop_crowded(now, density)
    if @checkpoints.size < count { memory.keep_marks(edit @marks) }
  }
}

// Drops each checkpoint whose neighbors are close enough together, which is never the start.
fn History.drop_crowded(edit self, now: Size, density: Int) {
  var kept = 1
  for at in 1..@checkpoints.size {
    next = if at + 1 < @checkpoints.size { @checkpoints[at + 1].position } else { now }
    gap = next - @checkpoints[kept - 1].position
    if is_narrow(gap, age: now - @checkpoints[at].position, density) { continue }
    @checkpoints[kept] = @checkpoints[at]
    @marks[kept] = @marks[at]
    kept += 1
  }

  @checkpoints.truncate(kept)
  @marks.truncate(kept)
}

// A gap may be as wide as its age divided by the density. So the replay that it takes to go back is
// about the same share of the distance, however far that is. At density 0, any gap will do.
fn is_narrow(gap: Int, age: Int, density: Int) -> Bool {
  i128(gap) * density <= i128(age) * density_unit
}
