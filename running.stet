// The steps behind the engine's moves: running instructions, taking an input and restoring.
part of rewind

// The hot loop, which runs up to the next checkpoint or input. It works on locals, so that they can
// stay in registers.
fn Engine.run_stretch(
  edit self,
  count: Size,
  is_hit: pure fn(M, Memory) -> Bool uses nothing,
) -> Stop {
  proved require @recording.is_at(@position + count)
  claim old @position <= @position <= old @position + count
  claim if result is :arrived { @position == old @position + count }
  claim result is not :start
  claim if result is :halted { @position < old @position + count and has_halted(@machine) }
  claim if result is :breakpoint {
    @position > old @position and answers(@script(), @position, is_hit, true)
  }

  claim every at in old @position + 1..@position + Int(result is not :breakpoint) {
    answers(@script(), at, is_hit, false)
  }

  claim @history.newest() == (old @history).newest() and @present == max(old @present, @position)
  claim if @position == old @position { identical(@machine, old @machine) }

  var machine = @machine, done = 0, lowest_depth = machine.call_depth(), stop = Stop.arrived
  while done < count {
    invariant @memory.past == old @memory.past and @memory.capacity == old @memory.capacity
    invariant stays_in(@script(), @position + 1, @position + done + 1, lowest_depth)
    invariant every at in @position + 1..@position + done + 1 {
      answers(@script(), at, is_hit, false)
    }

    invariant is_on_run(@script(), @position + done, State { machine, bytes: @memory.bytes })
    invariant if done == 0 {
      identical(machine, @machine) and @memory.bytes == old @memory.bytes
    }

    if machine.is_halted() {
      stop = :halted
      break
    }

    proof none_is_due(@recording, @position + done)
    proof step_stays_on_run(@script(), @position + done, machine, @memory, none)
    proof step_only_writes(machine, @memory, none)
    machine.step(edit @memory)
    done += 1
    proof depth_counts(@script(), @position + done, State { machine, bytes: @memory.bytes })
    lowest_depth = min(lowest_depth, machine.call_depth())
    proof answer_counts(@script(), @position + done, is_hit, machine, @memory)
    if is_hit(machine, @memory) {
      stop = :breakpoint
      break
    }
  }

  @machine = machine
  @position += done
  @present = max(@present, @position)
  @history.note_depth(lowest_depth)
  stop
}

// Has the machine take the input that's recorded at this position, and returns whether that's a
// hit.
inline fn Engine.take_input(edit self, is_hit: pure fn(M, Memory) -> Bool uses nothing) -> Bool {
  proved require not @recording.is_at(@position + 1) and is_running(@machine)
  claim @position == old @position + 1 and answers(@script(), @position, is_hit, result)
  claim @history.newest() == (old @history).newest() and @present == old @present

  input = @recording.take_next()
  proof step_stays_on_run(@script(), @position, @machine, @memory, input)
  proof step_only_writes(@machine, @memory, input)
  @machine.take_sent_input(input, edit @memory)
  @position += 1
  proof depth_counts(@script(), @position, State { machine: @machine, bytes: @memory.bytes })
  @history.note_depth(@machine.call_depth())
  proof answer_counts(@script(), @position, is_hit, @machine, @memory)
  is_hit(@machine, @memory)
}

// Goes back to the last checkpoint that isn't after `target`.
fn Engine.restore(edit self, target: Size) {
  claim @position <= target
  claim @position == @history.newest()
  claim if target >= (old @history).newest() { @position == (old @history).newest() }

  @position = @history.restore(target, edit @machine, edit @memory)
  @recording.rewind_to(@position)
}
