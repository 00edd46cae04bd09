// The plain run that the engine's claims compare it with. It steps forward from the start, and has
// no checkpoints. Only proofs use it.

import ./machine { Machine }
import ./memory { Memory, page_count }

// The registers and memory at one position.
pub data State<M: Machine> { machine: M, bytes: List<u8> }

// The state after `position` instructions, or none if the machine halts or panics before then.
pub spec fn state_at<M: Machine>(start: State<M>, position: Int) -> State<M>? {
  if position <= 0 { return start }
  next(try state_at(start, position - 1))
}

internal spec fn next<M: Machine>(state: State<M>) -> State<M>? {
  opaque
  if stepped_plainly(state) returns some(after) { return after }
  none
}

// A step depends only on the registers and the bytes, and not on the log that's beside them. The
// log is private, so a machine can't read it, but a proof can't use that as a reason.
pub spec fn is_deterministic<M: Machine>() -> Bool {
  opaque
  every machine: M {
    every memory: Memory {
      if stepped(machine, memory) returns some(after) {
        identical(next(State { machine, bytes: memory.bytes }), after)
      }
    }
  }
}

// A step leaves history alone. Any machine does, since it can only edit its memory by writing to
// it. As a claim on the trait, this would have each importer prove the whole engine again.
pub spec fn only_writes<M: Machine>() -> Bool {
  opaque
  every machine: M {
    every memory: Memory {
      if keeps_history(machine, memory) returns some(is_kept) { is_kept }
    }
  }
}

// If the machine is deterministic, the plain run has this state at this position.
pub spec fn is_on_run<M: Machine>(start: State<M>, position: Int, state: State<M>) -> Bool {
  opaque
  not is_deterministic<M>() or identical(state_at(start, position), state)
}

// If the machine is deterministic, the plain run gets this far.
internal spec fn reaches<M: Machine>(start: State<M>, position: Int) -> Bool {
  not is_deterministic<M>() or state_at(start, position) is not none
}

// A claim that called `is_halted` itself would say nothing wherever that may panic.
pub spec fn has_halted<M: Machine>(machine: M) -> Bool {
  opaque
  machine.is_halted() returns _ and machine.is_halted()
}

// The plain run's call depth at a position that it reaches.
pub spec fn depth_at<M: Machine>(start: State<M>, position: Int) -> Int {
  opaque
  state = state_at(start, position) else return 0
  if state.machine.call_depth() returns depth { return depth }
  0
}

// If the machine is deterministic, its call depth is at least `depth` all through `from..end`.
pub spec fn stays_in<M: Machine>(start: State<M>, from: Int, end: Int, depth: Int) -> Bool {
  not is_deterministic<M>() or every at in from..end { depth_at(start, at) >= depth }
}

// A breakpoint's test gives this answer for the registers and bytes that the run has at `position`.
pub spec fn answers<M: Machine>(
  start: State<M>,
  position: Int,
  is_hit: pure fn(M, Memory) -> Bool uses nothing,
  answer: Bool,
) -> Bool {
  opaque
  any machine: M {
    any memory: Memory {
      is_on_run(start, position, State { machine, bytes: memory.bytes })
        and ask(is_hit, machine, memory) returns _
        and ask(is_hit, machine, memory) == answer
    }
  }
}

fn ask<M: Machine>(
  is_hit: pure fn(M, Memory) -> Bool uses nothing,
  machine: M,
  memory: Memory,
) -> Bool? {
  is_hit(machine, memory)
}

// Runs one instruction on a copy of this memory, with its log.
internal fn stepped<M: Machine>(take machine: M, memory: Memory) -> State<M>? {
  if machine.is_halted() { return none }
  var scratch = memory.duplicate()
  machine.step(edit scratch)
  State { machine, bytes: scratch.bytes }
}

internal fn keeps_history<M: Machine>(take machine: M, memory: Memory) -> ProofOnly<Bool>? {
  var scratch = memory.duplicate()
  machine.step(edit scratch)
  is_kept: ProofOnly<Bool> =
    proof_only(scratch.past == memory.past and scratch.capacity == memory.capacity)
  is_kept
}

// The same, on a new memory with an empty log.
fn stepped_plainly<M: Machine>(state: State<M>) -> State<M>? {
  stepped(state.machine, Memory.new(state.bytes, page_count(state.bytes.size)))
}

internal proof fn step_stays_on_run<M: Machine>(
  start: State<M>,
  position: Int,
  machine: M,
  memory: Memory,
) {
  require position >= 0 and is_on_run(start, position, State { machine, bytes: memory.bytes })
  claim if stepped(machine, memory) returns some(after) { is_on_run(start, position + 1, after) }
}

internal proof fn halt_ends_run<M: Machine>(
  start: State<M>,
  position: Int,
  state: State<M>,
  later: Int,
) {
  require position >= 0 and is_on_run(start, position, state)
  claim if is_deterministic<M>() { state_at(start, position) is not none }
  claim if is_deterministic<M>() and position < later and has_halted(state.machine) {
    state_at(start, later) is none
  }
}

internal proof fn answer_counts<M: Machine>(
  start: State<M>,
  position: Int,
  is_hit: pure fn(M, Memory) -> Bool uses nothing,
  machine: M,
  memory: Memory,
) {
  require is_on_run(start, position, State { machine, bytes: memory.bytes })
  claim if ask(is_hit, machine, memory) returns some(answer) {
    answers(start, position, is_hit, answer)
  }
}

// A replay needn't test for a halt, since the run got further before.
internal proof fn replay_never_halts<M: Machine>(
  start: State<M>,
  position: Int,
  machine: M,
  memory: Memory,
  later: Int,
) {
  require 0 <= position < later
    and is_on_run(start, position, State { machine, bytes: memory.bytes })
  require reaches(start, later)
  claim not is_deterministic<M>() or (machine.is_halted() returns _ and not machine.is_halted())
}

internal proof fn depth_counts<M: Machine>(start: State<M>, position: Int, state: State<M>) {
  require is_on_run(start, position, state)
  claim if is_deterministic<M>() and state.machine.call_depth() returns depth {
    depth_at(start, position) == depth
  }
}

internal proof fn reaches_earlier<M: Machine>(start: State<M>, earlier: Int, later: Int) {
  claim if earlier <= later and reaches(start, later) { reaches(start, earlier) }
}

internal proof fn step_keeps_history<M: Machine>(machine: M, memory: Memory) {
  require only_writes<M>()
  claim if keeps_history(machine, memory) returns some(is_kept) { is_kept }
}
