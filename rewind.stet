// Lets a simulated machine step backward.
//
// An Engine runs your machine, and takes a checkpoint at intervals. To reach an earlier
// instruction, it restores the checkpoint before it and runs forward. Old checkpoints are merged as
// needed to keep history within a budget.

pub module

import ./budget as budgets
import ./history { History }
import ./machine as machines
import ./memory as memories

pub trait Machine = machines.Machine
pub type Memory = memories.Memory
pub type BudgetTooSmall = budgets.BudgetTooSmall

// How many instructions there are from one new checkpoint to the next.
pub type Interval = Size where it >= 1

// Why a move ended.
pub type Stop =
  | arrived  // It went as far as it was asked to.
  | halted   // The machine halted before that.

pub unique type Engine<M: Machine> {
  pub readonly machine: M,
  pub readonly memory: Memory,
  // The number of instructions that the machine has run. The start is 0.
  pub readonly position: Size,
  interval: Interval,
  sizes: budgets.Sizes,
  history: History<M>,
}

// Wraps a machine whose memory starts as `image`, and stays that size.
//
// History never takes more than `budget` bytes, which are reserved at once. That has to be a little
// more than the memory's size, and should be many times more.
pub fn Engine.new(
  machine: M,
  take image: List<u8>,
  budget: Size,
  interval: Interval = 10_000,
) -> Engine<M> fails BudgetTooSmall {
  sizes = budgets.Sizes { memory: image.size, machine: machine.size_in_bytes() }
  room = sizes.room_in(budget)
  Engine {
    machine,
    memory: Memory.new(image, room.pages),
    position: 0,
    interval,
    sizes,
    history: History.new(machine, room.checkpoints),
  }
}

// Runs one instruction, or returns false if the machine has halted.
pub fn Engine.step(edit self) -> ignorable Bool { @run(1) is :arrived }

// Undoes one instruction, or returns false at the start.
pub fn Engine.step_back(edit self) -> ignorable Bool {
  if @position == 0 { return false }
  @go_to(@position - 1)
  true
}

// Moves to any position, earlier or later. It only falls short if the machine halts on the way.
pub fn Engine.go_to(edit self, target: Size) -> ignorable Stop {
  if target < @position { @restore(target) }
  @run(target - @position)
}

// Runs `count` instructions, or until the machine halts.
pub fn Engine.run(edit self, count: Size) -> ignorable Stop {
  for _ in 0..count {
    if @machine.is_halted() { return :halted }
    @machine.step(edit @memory)
    @position += 1
    if @position % @interval == 0 { @history.add(@position, @machine, edit @memory) }
  }

  :arrived
}

// The positions that have a checkpoint, oldest first, as for drawing a timeline.
pub fn Engine.checkpoints(self) -> List<Size> { @history.positions() }

// How many bytes of the budget are in use.
pub fn Engine.history_size(self) -> Int {
  @sizes.cost(budgets.Room { pages: @memory.log_size, checkpoints: @history.size() })
}

fn Engine.restore(edit self, target: Size) {
  @position = @history.restore(target, edit @machine, edit @memory)
}
