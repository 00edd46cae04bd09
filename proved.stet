// The rules of SPEC.md that take several calls. Nothing calls these, so they and the engine's
// methods are proved here for any machine, and not only for the ones in this folder.

import ./plain {
  State, depth_at, has_halted, is_deterministic, is_on_run, next, reaches_earlier,
  input_changes_nothing_earlier, state_at, stays_in, stepped,
}
import ./rewind { Engine, Input, Machine, Memory, Stop }

// Going back and then forward again gives exactly the same registers and memory.
pub fn go_and_come_back<M: Machine>(edit engine: Engine<M>, target: Size) {
  claim if is_deterministic<M>() {
    engine.position == old engine.position
      and identical(engine.machine, old engine.machine)
      and engine.memory.bytes == old engine.memory.bytes
  }

  claim terminates

  position = engine.position
  engine.go_to(target)
  engine.go_to(position)
}

// Going back too far stops at the start, and loses nothing.
pub fn go_before_start<M: Machine>(edit engine: Engine<M>, target: Int) -> Stop {
  require target < 0
  claim result is :start and engine.position == 0
  claim identical(State { machine: engine.machine, bytes: engine.memory.bytes }, engine.start)
  claim engine.inputs() == (old engine).inputs() and engine.present == old engine.present
  claim terminates

  engine.go_to(target)
}

// An input that was accepted isn't lost, moved or taken twice. After a move to anywhere, it's still
// listed where it was sent, and the next position has the state that taking it once gives.
pub fn send_and_replay<M: Machine>(edit engine: Engine<M>, value: u64, target: Size) -> Bool {
  spec before = State { machine: old engine.machine, bytes: old engine.memory.bytes }

  claim if result {
    engine.inputs() == (old engine).inputs() + [Input { position: old engine.position, value }]
  }

  claim if is_deterministic<M>() and result {
    identical(next(before, value), State { machine: engine.machine, bytes: engine.memory.bytes })
  }

  claim terminates

  if engine.send(value) is not :accepted { return false }
  go_and_come_back(edit engine, target)
  true
}

// Trying something else leaves the past as it was.
pub fn try_another_and_go_back<M: Machine>(edit engine: Engine<M>, value: u64, target: Size) {
  require target <= engine.position
  claim is_on_run((old engine).script(), target, State {
    machine: engine.machine,
    bytes: engine.memory.bytes,
  })

  claim terminates

  engine.forget_future()
  _ = engine.send(value)
  proof input_changes_nothing_earlier((old engine).script(), engine.script(), target)
  engine.go_to(target)
}

// Changing an input leaves the run as it was, up to that input.
pub fn change_and_go_back<M: Machine>(
  edit engine: Engine<M>,
  position: Size,
  value: u64,
  target: Size,
) {
  require target <= position and target <= engine.position
  claim is_on_run((old engine).script(), target, State {
    machine: engine.machine,
    bytes: engine.memory.bytes,
  })

  claim terminates

  _ = engine.change_input(position, value)

  // The two runs are the same as far as the target, so the new one gets there too.
  proof input_changes_nothing_earlier((old engine).script(), engine.script(), target)
  proof reaches_earlier((old engine).script(), target, old engine.position)
  engine.go_to(target)
}

// Trying a value loses nothing, even if it halts the machine. Changing it back gives the old run.
pub fn change_and_change_back<M: Machine>(edit engine: Engine<M>, index: Size, value: u64) {
  require index < engine.inputs().size
  claim engine.inputs() == (old engine).inputs() and engine.present == old engine.present
  claim if is_deterministic<M>() {
    engine.position == old engine.position
      and identical(engine.machine, old engine.machine)
      and engine.memory.bytes == old engine.memory.bytes
  }

  claim terminates

  place = engine.position
  input = engine.inputs()[index]
  _ = engine.change_input(input.position, value)
  _ = engine.change_input(input.position, input.value)
  engine.go_to(place)
}

// The list of inputs is all that a bug report needs, whatever each engine's budget and interval.
pub proof fn same_inputs_give_same_run<M: Machine>(one: Engine<M>, other: Engine<M>) {
  require is_deterministic<M>() and identical(one.start, other.start)
  require one.inputs() == other.inputs() and one.position == other.position
  claim identical(one.machine, other.machine) and one.memory.bytes == other.memory.bytes
}

// Thinning never makes the start unreachable, whatever the budget and the length of the run.
pub fn run_and_restart(machine: Adder, image: List<u8>, budget: Size, count: Size) -> State<Adder> {
  claim if succeeds { identical(result.machine, machine) and result.bytes == image }

  var engine = Engine.new(machine, image, budget)
  engine.run(count)
  engine.go_to(0)
  State { machine: engine.machine, bytes: engine.memory.bytes }
}

// Running backward stops at the most recent hit, for any test of the registers and bytes.
pub fn run_back<M: Machine>(
  edit engine: Engine<M>,
  is_hit: pure fn(M, [u8]) -> Bool uses nothing,
) -> Bool {
  claim if is_deterministic<M>() and result {
    engine.position < old engine.position and is_hit(engine.machine, engine.memory.bytes)
  }

  claim result or engine.position == 0
  claim if is_deterministic<M>() {
    every at in engine.position + Int(result)..old engine.position {
      state_at(engine.script(), at) is some(state) and not is_hit(state.machine, state.bytes)
    }
  }

  claim terminates

  engine.run_back_to_breakpoint((machine, memory) => is_hit(machine, memory.bytes)) is :breakpoint
}

// Running forward stops at the first hit. A claim is only proved for the closures that it's given,
// so without this law, `run_to_breakpoint`'s would cover just the one in `run`, which never hits.
pub fn run_forward<M: Machine>(
  edit engine: Engine<M>,
  limit: Size,
  is_hit: pure fn(M, [u8]) -> Bool uses nothing,
) -> Bool {
  claim if is_deterministic<M>() and result {
    engine.position > old engine.position and is_hit(engine.machine, engine.memory.bytes)
  }

  claim engine.position <= old engine.position + limit
  claim result or engine.position == old engine.position + limit or has_halted(engine.machine)
  claim if is_deterministic<M>() {
    every at in old engine.position + 1..engine.position + Int(not result) {
      state_at(engine.script(), at) is some(state) and not is_hit(state.machine, state.bytes)
    }
  }

  claim terminates

  engine.run_to_breakpoint(limit, (machine, memory) => is_hit(machine, memory.bytes)) is :breakpoint
}

// Returning to the entry goes to just after the last position that was outside the function.
pub fn return_to_entry<M: Machine>(edit engine: Engine<M>) -> Bool {
  spec depth = old engine.machine.call_depth()

  claim if is_deterministic<M>() and result {
    1 <= engine.position <= old engine.position
      and depth_at(engine.script(), engine.position - 1) < depth
  }

  claim if is_deterministic<M>() { result or engine.position == 0 }
  claim stays_in(engine.script(), engine.position, old engine.position, depth)
  claim terminates

  engine.run_back_to_entry() is :arrived
}

// A machine that reads and writes memory, and halts. It shows that the laws' condition can be met.
pub data Adder { at: Size = 0, sum: u8 = 0 }

Adder is Machine {
  fn step(edit self, edit memory: Memory) {
    @sum = @sum +% memory.bytes[@at]
    memory.write(@at, @sum)
    @at += 1
  }

  fn take_sent_input(edit self, input: u64, edit memory: Memory) {
    memory.write(@at, u8.wrap(input))
  }

  fn is_halted(self) -> Bool { @at >= 1000 }
  fn call_depth(self) -> Int { 0 }
  fn size_in_bytes(self) -> Size { 16 }
}

pub proof fn a_machine_can_be_deterministic() {
  claim is_deterministic<Adder>()

  prove every machine: Adder {
    every memory: Memory {
      every input: u64? {
        if stepped(machine, memory, input) returns some(after) {
          identical(next(State { machine, bytes: memory.bytes }, input), after)
        }
      }
    }
  } by {
    adder_ignores_log(machine, memory, input)
  }
}

proof fn adder_ignores_log(machine: Adder, memory: Memory, input: u64?) {
  claim if stepped(machine, memory, input) returns some(after) {
    identical(next(State { machine, bytes: memory.bytes }, input), after)
  }
}
