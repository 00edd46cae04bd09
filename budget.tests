// For 1,000 bytes of memory and a machine of 16, that's four stamps, eight saved pages with their
// entries, and two checkpoints.
const smallest = 4 * 8 + 8 * (256 + 16) + 2 * (16 + 32)

test "the smallest budget holds two checkpoints and two copies of each page" {
  sizes = Sizes { memory: 1000, machine: 16 }
  expect sizes.room_in(smallest) == Room { pages: 8, checkpoints: 2 }
  expect sizes.room_in(smallest - 1) fails BudgetTooSmall { budget: smallest - 1, needed: smallest }
}

test "a refusal says how much is needed" {
  expect "{BudgetTooSmall { budget: 5, needed: 48 }}"
    == "a budget of 5 bytes is too small, as history needs 48"
}

test "pages get at least half of a large budget, however large the machine is" {
  room = Sizes { memory: 1 << 20, machine: each(0, 64, 1 << 16) }.room_in(64 << 20)
  expect room.pages * saved_page_cost >= 32 << 20 and room.checkpoints >= 495
}

test "history gets just what's left after the room for inputs" (spare: u32, inputs: u32) {
  sizes = Sizes { memory: 1000, machine: 16 }
  left = smallest + Int(spare)
  expect sizes.room_in(left + 16 * Int(inputs), inputs) == Room { ..sizes.room_in(left), inputs }
}
