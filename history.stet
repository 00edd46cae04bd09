// The checkpoints from the start up to the present. Their pages are in the Memory's undo log.

import ./machine { Machine }
import ./memory { Memory }

type Checkpoint<M: Machine> {
  position: Size,
  machine: M,
  // Where its pages begin in the undo log. They end where the next checkpoint's begin.
  mark: Size,
}

// The checkpoints are in order of position, and the first is the start.
internal type History<M: Machine> { checkpoints: List<Checkpoint<M>> }

internal fn History.new(machine: M) -> History<M> {
  History { checkpoints: [Checkpoint { position: 0, machine, mark: 0 }] }
}

internal fn History.positions(self) -> List<Size> {
  @checkpoints.map(checkpoint => checkpoint.position)
}

internal fn History.add(edit self, position: Size, machine: M, edit memory: Memory) {
  @checkpoints.push(Checkpoint { position, machine, mark: memory.begin_period() })
}

// Restores the last checkpoint that isn't after `target`, drops the later ones, and returns its
// position.
internal fn History.restore(edit self, target: Size, edit machine: M, edit memory: Memory) -> Size {
  count = @checkpoints.partition_point(checkpoint => checkpoint.position <= target)
  @checkpoints.truncate(count)
  checkpoint = @checkpoints[count - 1]
  machine = checkpoint.machine
  memory.undo_to(checkpoint.mark)
  checkpoint.position
}
