// What the engine needs of the machine that it wraps.

import ./memory { Memory }

// A machine's registers, and any other state that isn't in its Memory. Each checkpoint has a copy,
// so it's Plain: numbers, arrays and records of them, with nothing on the heap.
//
// No member can use a port, such as the clock, so a replay does just what the first run did.
pub trait Machine: Plain {
  // Runs one instruction. The engine never calls this on a machine that has halted. Write it as an
  // `inline fn`, which can double a simple machine's speed.
  step(edit self, edit memory: Memory) uses nothing

  // Takes an input that was given to `Engine.send`, in place of an instruction, and again in each
  // replay. It may do whatever `step` may, and is never called on a machine that has halted. A
  // machine that leaves it out ignores its inputs.
  //
  // A type that leaves it out can't have a method of the same name, so the name is an unusual one.
  take_sent_input(edit self, _input: u64, edit _memory: Memory) uses nothing {}

  // Whether the machine has stopped for good, as after a halt instruction or a fault.
  is_halted(self) -> Bool uses nothing

  // How many calls haven't returned yet. Add one for a call or an interrupt, and subtract one for a
  // return. Only its changes matter, so it can start anywhere and fall below that.
  call_depth(self) -> Int uses nothing

  // The size of this type, which the budget is charged for each checkpoint. A package can't measure
  // it, but a program can, with `bytes.memory_size(self)`.
  size_in_bytes(self) -> Size uses nothing
}
