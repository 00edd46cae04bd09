import rewind { BudgetTooSmall, Engine }
import ../fixtures/sizes { extra_checkpoint_cost, input_cost, page_size, smallest_budget, zeros }
import ../fixtures/sweeper { Sweeper }
import ./scrambler { every_state, first_state }

test "a budget that couldn't keep the start and the newest checkpoint is refused" {
  // That takes four stamps of 8 bytes, eight saved pages of 272 and two checkpoints of 48.
  expect Engine.new(Sweeper { pages: 4 }, zeros(4 * page_size), 2048) fails BudgetTooSmall {
    needed: 2304,
    ..,
  }
}

test "the tests' smallest budget is the engine's" (memory_size: u16, size: u32) {
  machine = Sweeper { pages: 0, size }
  expect Engine.new(machine, zeros(memory_size), 0) fails refusal
    and refusal.needed == smallest_budget(machine, memory_size)
}

test "the room for inputs adds to the smallest budget, however much is asked for" {
  (machine, image) = (Sweeper { pages: 4 }, zeros(4 * page_size))
  smallest = smallest_budget(machine, image.size)
  max_inputs = each(0, 1, 1000, 1 << 56)
  expect Engine.new(machine, image, smallest - 1, max_inputs: max_inputs) fails refusal
    and refusal.needed == smallest + input_cost * max_inputs
}

test "each checkpoint is charged the machine's whole size" {
  size = each(0, 33, 5000, 1 << 20)
  expect Engine.new(Sweeper { pages: 0, size: u32(size) }, [], 0) fails refusal
    and refusal.needed == 2 * (size + 32)
}

test "the history's size counts each stamp, checkpoint and saved page" {
  var engine = Engine.new(Sweeper { pages: 3, size: 100 }, zeros(5 * page_size), 1 << 20, 10)
  (stamps, checkpoint, page) = (5 * 8, 100 + 32, 256 + 16)
  expect engine.history_size() == stamps + checkpoint
  engine.run(25)
  expect engine.history_size() == stamps + 3 * checkpoint + 9 * page
  engine.go_to(10)
  expect engine.history_size() == stamps + 2 * checkpoint + 3 * page
}

test "with the smallest budget, every state can still be reached" {
  first = first_state(3, 1300, 60)
  budget = smallest_budget(first.machine, first.bytes.size)
  var engine = Engine.new(first.machine, first.bytes, budget, 4)
  engine.run(60)
  expect engine.checkpoints() == [0, 60]
  for state in reverse every_state(first) {
    expect engine.machine == state.machine and engine.memory.bytes == state.bytes
    engine.step_back()
  }
}

test "a machine that rewrites all its memory in each step stays within every budget" {
  // These go from room for 2 checkpoints to 8, in steps that leave all kinds of remainders.
  machine = Sweeper { pages: 4 }
  for budget in smallest_budget(machine, 4 * page_size)..10_000 by 97 {
    var engine = Engine.new(machine, zeros(4 * page_size), budget, 1)
    for _ in 0..60 {
      engine.step()
      expect engine.history_size() <= budget

      // Each gap has one copy of all four pages.
      count = engine.checkpoints().size
      expect engine.history_size() == 4 * 8 + count * (16 + 32) + (count - 1) * 4 * (256 + 16)
      expect engine.checkpoints().last() == engine.position
    }

    engine.go_to(0)
    expect engine.memory.bytes == zeros(4 * page_size) and engine.machine.count == 0
  }
}

// This is room for a little over 100 checkpoints, if each has four pages.
const roomy = 120_000

test "nothing is thinned while it all fits" {
  var engine = Engine.new(Sweeper { pages: 4 }, zeros(4 * page_size), roomy, 1)
  engine.run(100)
  expect engine.checkpoints().size == 101
}

// Checkpoints run out first if no page is written, and pages do if they all are. Either way there's
// room for about 100, out of 20,000.
test "recent checkpoints stay dense, and no gap is over half of its age" {
  (pages, budget) = each((0, roomy), (8, 2 * roomy))
  var engine = Engine.new(Sweeper { pages }, zeros(8 * page_size), budget, 1)
  for _ in 0..200 {
    engine.run(101)
    now = engine.position
    positions = engine.checkpoints()
    expect positions.first() == 0
    expect positions.last_items(5) == [now - 4, now - 3, now - 2, now - 1, now]
    for at in 1..positions.size {
      expect positions[at] - positions[at - 1] <= max(1, (now - positions[at]) / 2)
    }
  }
}

test "going back to a thin part of history makes it dense again" {
  var engine = Engine.new(Sweeper { pages: 1 }, zeros(page_size), roomy, 1)
  engine.run(10_000)
  expect not engine.checkpoints().has(4998)
  engine.go_to(5000)
  expect engine.checkpoints().last_items(3) == [4998, 4999, 5000]
}

type Pages = Int where 1 <= it <= 40

// How many checkpoints there's room for, beyond the smallest budget's two.
type Spare = Int where 0 <= it <= 20

type Span = Int where 1 <= it <= 40
type Target = Int where 0 <= it <= 300
type Bursts { pages: Pages, unwritten: Pages, spare: Spare, burst: Span, pause: Span }

// In a pause, checkpoints run out and are dropped, while their pages stay in the log.
test "moves are right at a tight budget, between bursts of writes" (
  setup: Bursts,
  targets: List<Target>,
) {
  size = setup.pages + setup.unwritten
  machine = Sweeper { pages: setup.pages, habit: :bursts(setup.burst, setup.pause) }
  budget = smallest_budget(machine, size * page_size) + setup.spare * extra_checkpoint_cost(machine)
  var engine = Engine.new(machine, zeros(size * page_size), budget, 1)
  for target in targets {
    engine.go_to(target)
    var written = 0
    for count in 0..target {
      if count % (setup.burst + setup.pause) < setup.burst { written = (count + 1) % 256 }
    }

    expect engine.machine.count == target and engine.history_size() <= budget
    for page in 0..size {
      expect engine.memory.bytes[page * 256] == if page < setup.pages { written } else { 0 }
    }
  }
}
