// What it means for the checkpoints to be right.
part of history

internal spec fn History.newest(self) -> Int { @checkpoints[@checkpoints.size - 1].position }

// Each place for registers is listed once.
spec fn are_slots(slots: [Size]) -> Bool {
  every j in 0..slots.size {
    slots[j] < slots.size and every i in 0..j { slots[i] != slots[j] }
  }
}

// The memory can go back to each checkpoint's mark, and is in the newest one's period. It has room
// for two copies of each page.
internal spec fn History.fits(self, memory: Memory) -> Bool {
  are_marks(@marks, memory.past.size)
    and @marks[@marks.size - 1] == memory.past.size - 1
    and memory.capacity >= 2 * page_count(memory.bytes.size)
}

// What restoring a checkpoint would give.
internal spec fn History.state(self, at: Int, memory: Memory) -> State<M> {
  require 0 <= at < @checkpoints.size

  State { machine: @machines[@slots[at]], bytes: memory.past.get(@marks[at]) else [] }
}

// Each checkpoint has the state that the run of `script` has at its position.
internal spec fn History.records(self, script: Script<M>, memory: Memory) -> Bool {
  every at in 0..@checkpoints.size {
    is_on_run(script, @checkpoints[at].position, @state(at, memory))
  }
}

// No gap of the run before `end` has a call depth below the one that's noted for it.
internal spec fn History.knows_depths(self, script: Script<M>, end: Int) -> Bool {
  every at in 0..@checkpoints.size {
    covers(
      @checkpoints[at],
      script,
      if at + 1 < @checkpoints.size { @checkpoints[at + 1].position } else { end },
    )
  }
}

spec fn covers<M: Machine>(checkpoint: Checkpoint, script: Script<M>, end: Int) -> Bool {
  stays_in(script, checkpoint.position, end, checkpoint.lowest_depth)
}

// This checkpoint is one that the history `was` had, with the same registers and mark.
spec fn History.is_kept_from(self, at: Int, was: History<M>) -> Bool {
  require 0 <= at < @checkpoints.size and at < @slots.size and at < @marks.size

  any from in 0..was.checkpoints.size {
    @checkpoints[at].position == was.checkpoints[from].position
      and @slots[at] == was.slots[from]
      and @marks[at] == was.marks[from]
  }
}

// The checkpoints stay right when the inputs change at `now` or later.
internal proof fn keeps_past<M: Machine>(
  history: History<M>,
  memory: Memory,
  was: Script<M>,
  script: Script<M>,
  now: Int,
) {
  require history.newest() <= now and agree_before(was, script, now)
  require history.records(was, memory) and history.knows_depths(was, now + 1)
  claim history.records(script, memory) and history.knows_depths(script, now + 1)

  // The two runs are the same as far as the checkpoints go.
  prove every at in 0..now + 1 {
    identical(state_at(was, at), state_at(script, at)) and depth_at(was, at) == depth_at(script, at)
  } by {
    share_past(was, script, at)
  }
}
