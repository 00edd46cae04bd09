import ./budget { Room, Sizes }
import ./tests/measure { size_in_list }

test "the budget is charged what an input really takes" {
  expect size_in_list(Input { position: 0, value: 0 })
    == Sizes { memory: 0, machine: 0 }.cost(Room { pages: 0, checkpoints: 0, inputs: 1 })
}
