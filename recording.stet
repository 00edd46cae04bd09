// The inputs that have been sent. They're kept apart from the checkpoints, so that neither thinning
// nor going back can lose one.

// The machine took `value` in going from `position` to the next one.
pub data Input { position: Size, value: u64 }

internal type Recording {
  internal readonly inputs: List<Input>,
  // The most inputs that the budget has room for.
  internal readonly capacity: Size,
}
  claim @inputs.size <= @capacity

internal fn Recording.new(capacity: Size) -> Recording {
  claim result.inputs.is_empty() and result.capacity == capacity

  var inputs = List<Input>()
  inputs.reserve_exact(capacity)
  Recording { inputs, capacity }
}
