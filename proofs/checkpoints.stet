// What it means for the checkpoints to be right.
part of history

internal spec fn History.newest(self) -> Int { @checkpoints[@size - 1].position }

// Each checkpoint has a place in `machines` to itself.
spec fn has_own_machines(checkpoints: [Checkpoint]) -> Bool {
  every j in 0..checkpoints.size {
    checkpoints[j].machine_index < checkpoints.size
      and every i in 0..j { checkpoints[i].machine_index != checkpoints[j].machine_index }
  }
}

// The memory can go back to each checkpoint's mark, and has room for two copies of each page.
spec fn History.can_restore(self, memory: Memory) -> Bool {
  are_marks(@checkpoints, @size, memory.past.size)
    and memory.capacity >= 2 * page_count(memory.bytes.size)
}

// It's also in the newest checkpoint's period, as it always is outside of thinning.
internal spec fn History.fits(self, memory: Memory) -> Bool {
  @can_restore(memory) and @checkpoints[@size - 1].mark == memory.past.size - 1
}

// What restoring a checkpoint would give.
internal spec fn History.state(self, at: Int, memory: Memory) -> State<M> {
  require 0 <= at < @size

  checkpoint = @checkpoints[at]
  State {
    machine: @machines[checkpoint.machine_index],
    bytes: memory.past.get(checkpoint.mark) else [],
  }
}

// Each checkpoint has the state that the run of `script` has at its position.
internal spec fn History.records(self, script: Script<M>, memory: Memory) -> Bool {
  every at in 0..@size {
    is_on_run(script, @checkpoints[at].position, @state(at, memory))
  }
}

// No gap of the run before `end` has a call depth below the one that's noted for it.
internal spec fn History.knows_depths(self, script: Script<M>, end: Int) -> Bool {
  every at in 0..@size {
    covers(
      @checkpoints[at],
      script,
      if at + 1 < @size { @checkpoints[at + 1].position } else { end },
    )
  }
}

spec fn covers<M: Machine>(checkpoint: Checkpoint, script: Script<M>, end: Int) -> Bool {
  stays_in(script, checkpoint.position, end, checkpoint.lowest_depth)
}

// All that held of the history `was` and its memory still does, though checkpoints may have gone.
spec fn History.is_thinned_from(
  self,
  was: History<M>,
  memory: Memory,
  old_memory: Memory,
  now: Int,
) -> Bool {
  @can_restore(memory)
    and @newest() <= was.newest()
    and memory.past[0] == old_memory.past[0]
    and (every script: Script<M> {
      if was.records(script, old_memory) { @records(script, memory) }
    })
    and every script: Script<M> {
      if was.knows_depths(script, now) { @knows_depths(script, now) }
    }
}

// This checkpoint is one that the history `was` had, with the same registers and mark.
spec fn History.is_kept_from(self, at: Int, was: History<M>) -> Bool {
  require 0 <= at < @checkpoints.size

  any from in 0..was.size {
    @checkpoints[at].position == was.checkpoints[from].position
      and @checkpoints[at].machine_index == was.checkpoints[from].machine_index
      and @checkpoints[at].mark == was.checkpoints[from].mark
  }
}

// The state at `now` and the checkpoints stay right when the inputs change at `now` or later.
internal proof fn checkpoints_stay_right<M: Machine>(
  history: History<M>,
  memory: Memory,
  was: Script<M>,
  script: Script<M>,
  now: Int,
) {
  require history.newest() <= now and agree_before(was, script, now)
  require history.records(was, memory) and history.knows_depths(was, now + 1)
  claim identical(state_at(was, now), state_at(script, now))
  claim history.records(script, memory) and history.knows_depths(script, now + 1)

  // The two runs are the same as far as the checkpoints go.
  prove every at in 0..now + 1 {
    identical(state_at(was, at), state_at(script, at)) and depth_at(was, at) == depth_at(script, at)
  } by {
    input_changes_nothing_earlier(was, script, at)  // An input doesn't change what came before it.
  }
}
