// The inputs that have been sent. They're kept apart from the checkpoints, so that neither thinning
// nor going back can lose one.

// The machine took `value` in going from `position` to the next one.
pub data Input { position: Size, value: u64 }

internal type Recording {
  internal readonly inputs: List<Input>,
  // The most inputs that the budget has room for.
  internal readonly capacity: Size,
}
  claim @inputs.size <= @capacity

  // They're in order, and no two share a position.
  claim every later in 0..@inputs.size {
    every at in 0..later { @inputs[at].position < @inputs[later].position }
  }

internal fn Recording.new(capacity: Size) -> Recording {
  claim result.inputs.is_empty() and result.capacity == capacity

  var inputs = List<Input>()
  inputs.reserve_exact(capacity)
  Recording { inputs, capacity }
}

internal fn Recording.is_full(self) -> Bool { @inputs.size == @capacity }

internal fn Recording.add(edit self, input: Input) {
  proved require @inputs.size < @capacity
  proved require every earlier in @inputs { earlier.position < input.position }
  claim @inputs == old @inputs + [input]

  @inputs.push(input)
}

// Drops the inputs that were sent at `position` or later.
internal fn Recording.forget_from(edit self, position: Size) {
  @inputs.truncate(@count_before(position))
}

// How many inputs were sent before `position`, which is the index of the next one to take there.
internal fn Recording.count_before(self, position: Size) -> Size {
  @inputs.partition_point(input => input.position < position)
}

// How many instructions can run from `position` before the input at `next` is due, up to `limit`.
internal fn Recording.steps_until(self, next: Size, position: Size, limit: Size) -> Size {
  input = @inputs.get(next) else return limit
  min(limit, input.position - position)
}
