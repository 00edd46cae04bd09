// The plain run that the engine's claims compare it with. It steps forward from the start with the
// recorded inputs, and has no checkpoints. Only proofs use it.

part proofs/plain_run

import ./machine { Machine }
import ./memory { Memory, page_count }
import ./recording { Input, input_at }

// The registers and memory at one position.
pub data State<M: Machine> { machine: M, bytes: List<u8> }

// All that decides a run.
pub data Script<M: Machine> { start: State<M>, inputs: List<Input> }

// The state at `position`, or none if the machine halts or panics before then.
pub spec fn state_at<M: Machine>(script: Script<M>, position: Int) -> State<M>? {
  if position <= 0 { return script.start }
  next(try state_at(script, position - 1), input_at(script.inputs, position - 1))
}

// A step takes the input if there is one, and otherwise runs an instruction.
internal spec fn next<M: Machine>(state: State<M>, input: u64?) -> State<M>? {
  opaque
  if stepped_plainly(state, input) returns some(after) { return after }
  none
}

// Takes one step on a new memory with an empty log, so that no history can affect it.
fn stepped_plainly<M: Machine>(state: State<M>, input: u64?) -> State<M>? {
  stepped(state.machine, Memory.new(state.bytes, page_count(state.bytes.size)), input)
}

// Takes one step on a copy of this memory, with its log.
internal fn stepped<M: Machine>(take machine: M, memory: Memory, input: u64?) -> State<M>? {
  if machine.is_halted() { return none }
  var scratch = memory.duplicate()
  advance(edit machine, edit scratch, input)
  State { machine, bytes: scratch.bytes }
}

fn advance<M: Machine>(edit machine: M, edit memory: Memory, input: u64?) {
  match input {
    some(value) => machine.take_sent_input(value, edit memory)
    none => machine.step(edit memory)
  }
}

// A step depends only on the registers, the bytes and the input, and not on the log. The log is
// private, so a machine can't read it, but a proof can't use that as a reason.
pub spec fn is_deterministic<M: Machine>() -> Bool {
  opaque
  every machine: M {
    every memory: Memory {
      every input: u64? {
        if stepped(machine, memory, input) returns some(after) {
          identical(next(State { machine, bytes: memory.bytes }, input), after)
        }
      }
    }
  }
}

// A step leaves history alone. Any machine does, since it can only edit its memory by writing to
// it. As a claim on the trait, this would have each importer prove the whole engine again.
pub spec fn only_writes<M: Machine>() -> Bool {
  opaque
  every machine: M {
    every memory: Memory {
      every input: u64? {
        if leaves_marks_alone(machine, memory, input) returns some(is_kept) { is_kept }
      }
    }
  }
}

// Whether one step, on a copy of this memory, leaves the bytes that each mark goes back to as they
// were, and the log's capacity too.
internal fn leaves_marks_alone<M: Machine>(
  take machine: M,
  memory: Memory,
  input: u64?,
) -> ProofOnly<Bool>? {
  var scratch = memory.duplicate()
  advance(edit machine, edit scratch, input)
  is_kept: ProofOnly<Bool> =
    proof_only(scratch.past == memory.past and scratch.capacity == memory.capacity)
  is_kept
}

// If the machine is deterministic, the plain run has this state at this position.
pub spec fn is_on_run<M: Machine>(script: Script<M>, position: Int, state: State<M>) -> Bool {
  opaque
  not is_deterministic<M>() or identical(state_at(script, position), state)
}

// If the machine is deterministic, the plain run gets this far.
internal spec fn reaches<M: Machine>(script: Script<M>, position: Int) -> Bool {
  not is_deterministic<M>() or state_at(script, position) is not none
}

// A claim that called `is_halted` itself would say nothing wherever that may panic.
pub spec fn has_halted<M: Machine>(machine: M) -> Bool {
  opaque
  machine.is_halted() returns _ and machine.is_halted()
}

// If the machine is deterministic, it hasn't halted.
internal spec fn is_running<M: Machine>(machine: M) -> Bool {
  not is_deterministic<M>() or (machine.is_halted() returns _ and not machine.is_halted())
}

// The plain run's call depth at a position that it reaches.
pub spec fn depth_at<M: Machine>(script: Script<M>, position: Int) -> Int {
  opaque

  claim result >= Int.min_value()

  state = state_at(script, position) else return 0
  if state.machine.call_depth() returns depth { return depth }
  0
}

// If the machine is deterministic, its call depth is at least `depth` all through `from..end`.
pub spec fn stays_in<M: Machine>(script: Script<M>, from: Int, end: Int, depth: Int) -> Bool {
  not is_deterministic<M>() or every at in from..end { depth_at(script, at) >= depth }
}

// A breakpoint's test gives this answer for the registers and bytes that the run has at `position`.
pub spec fn answers<M: Machine>(
  script: Script<M>,
  position: Int,
  is_hit: pure fn(M, Memory) -> Bool uses nothing,
  answer: Bool,
) -> Bool {
  opaque
  any machine: M {
    any memory: Memory {
      is_on_run(script, position, State { machine, bytes: memory.bytes })
        and ask(is_hit, machine, memory) returns _
        and ask(is_hit, machine, memory) == answer
    }
  }
}

// A breakpoint's test might panic or never end, so a claim has to say that it `returns`. That can
// be said of a named function's call, but not of a closure's, so this gives the call a name.
fn ask<M: Machine>(
  is_hit: pure fn(M, Memory) -> Bool uses nothing,
  machine: M,
  memory: Memory,
) -> Bool? {
  is_hit(machine, memory)
}
