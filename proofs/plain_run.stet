// The lemmas about the plain run.
part of plain

// A step of the real machine, from a state of the plain run, gives the plain run's next one.
internal proof fn step_stays_on_run<M: Machine>(
  script: Script<M>,
  position: Int,
  machine: M,
  memory: Memory,
  input: u64?,
) {
  require position >= 0 and is_on_run(script, position, State { machine, bytes: memory.bytes })
  require input == input_at(script.inputs, position)
  claim if stepped(machine, memory, input) returns some(after) {
    is_on_run(script, position + 1, after)
  }
}

// Two scripts differ only in the inputs that are sent at `end` or later.
internal spec fn agree_before<M: Machine>(one: Script<M>, other: Script<M>, end: Int) -> Bool {
  identical(one.start, other.start)
    and every at in 0..end { input_at(one.inputs, at) == input_at(other.inputs, at) }
}

internal proof fn input_changes_nothing_earlier<M: Machine>(
  one: Script<M>,
  other: Script<M>,
  position: Int,
) {
  require agree_before(one, other, position)
  decreases max(position, 0)
  claim identical(state_at(one, position), state_at(other, position))
  claim depth_at(one, position) == depth_at(other, position)

  if position > 0 { input_changes_nothing_earlier(one, other, position - 1) }
}

// The plain run gets as far as a state that's on it, and no further if that one has halted.
internal proof fn halt_ends_run<M: Machine>(
  script: Script<M>,
  position: Int,
  state: State<M>,
  later: Int,
) {
  require position >= 0 and is_on_run(script, position, state)
  claim if is_deterministic<M>() { state_at(script, position) is not none }
  claim if is_deterministic<M>() and position < later and has_halted(state.machine) {
    state_at(script, later) is none
  }
}

// What a breakpoint says of a state that's on the run counts as its answer for that position.
internal proof fn answer_counts<M: Machine>(
  script: Script<M>,
  position: Int,
  is_hit: pure fn(M, Memory) -> Bool uses nothing,
  machine: M,
  memory: Memory,
) {
  require is_on_run(script, position, State { machine, bytes: memory.bytes })
  claim if ask(is_hit, machine, memory) returns some(answer) {
    answers(script, position, is_hit, answer)
  }
}

// A replay needn't test for a halt, since the run got further before.
internal proof fn replay_never_halts<M: Machine>(
  script: Script<M>,
  position: Int,
  machine: M,
  memory: Memory,
  later: Int,
) {
  require 0 <= position < later
    and is_on_run(script, position, State { machine, bytes: memory.bytes })
  require reaches(script, later)
  claim is_running(machine)
}

// The call depth of a state that's on the run counts as the depth at that position.
internal proof fn depth_counts<M: Machine>(script: Script<M>, position: Int, state: State<M>) {
  require is_on_run(script, position, state)
  claim if is_deterministic<M>() and state.machine.call_depth() returns depth {
    depth_at(script, position) == depth
  }
}

internal proof fn reaches_earlier<M: Machine>(script: Script<M>, earlier: Int, later: Int) {
  claim if earlier <= later and reaches(script, later) { reaches(script, earlier) }
}

// What `only_writes` says of one step.
internal proof fn step_only_writes<M: Machine>(machine: M, memory: Memory, input: u64?) {
  require only_writes<M>()
  claim if leaves_marks_alone(machine, memory, input) returns some(is_kept) { is_kept }
}
