// Splits a budget between saved pages, checkpoints and inputs. Their lists are allocated once, at
// these sizes, so the budget covers their spare capacity too.

import ./memory { page_count, page_size }

// A saved page also has an entry in the log.
const saved_page_cost = page_size + 16

// Each page of the machine's memory has a stamp.
const stamp_cost = 8

// The four numbers of a Checkpoint.
const checkpoint_overhead = 32

// An input's position and value.
const input_cost = 16

// The budget can't be sure of holding the start, the newest checkpoint and the room for inputs.
pub data BudgetTooSmall { budget: Size, needed: Int }

BudgetTooSmall is Shown {
  fn text(self) -> Text {
    "a budget of {@budget} bytes is too small, as history needs {@needed}"
  }
}

// A number of saved pages, of checkpoints and of inputs.
internal data Room { pages: Size, checkpoints: Size, inputs: Size = 0 }

internal data Sizes { memory: Size, machine: Size }

internal fn Sizes.cost(self, room: Room) -> Int {
  page_count(@memory) * stamp_cost
    + room.pages * saved_page_cost
    + room.checkpoints * (@machine + checkpoint_overhead)
    + room.inputs * input_cost
}

internal fn Sizes.room_in(self, budget: Size, inputs: Size = 0) -> Room fails BudgetTooSmall {
  spec smallest = @cost(Room { pages: 2 * page_count(@memory), checkpoints: 2, inputs })

  claim fails == (budget < smallest)
  claim if fails refusal { refusal.budget == budget and refusal.needed == smallest }
  claim if succeeds { @cost(result) <= budget and result.inputs == inputs }
  claim if succeeds {
    result.pages * page_size >= 2 * @memory
      and result.pages >= 2 * page_count(@memory)
      and result.checkpoints >= 2
  }

  // The start may come to need a copy of every page, and so may the newest checkpoint. Without that
  // one, even a step back within an interval would replay the whole run.
  least = Room { pages: 2 * page_count(@memory), checkpoints: 2, inputs }
  needed = @cost(least)
  if budget < needed { fail BudgetTooSmall { budget, needed } }

  // Each further checkpoint comes with room for four pages. A large one comes with more, so that
  // pages get at least half of what's spare.
  spare = budget - needed
  checkpoint_cost = @machine + checkpoint_overhead
  checkpoints = spare / (checkpoint_cost + max(checkpoint_cost, 4 * saved_page_cost))
  pages = (spare - checkpoints * checkpoint_cost) / saved_page_cost
  Room { pages: least.pages + pages, checkpoints: least.checkpoints + checkpoints, inputs }
}
