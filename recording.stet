// The inputs that have been sent. They're kept apart from the checkpoints, so that neither thinning
// nor going back can lose one.

// The machine took `value` in going from `position` to the next one.
pub data Input { position: Size, value: u64 }

internal type Recording {
  internal readonly inputs: List<Input>,
  // How many of them are before the engine's position. Keeping this spares each step a search.
  taken: Size,
  // The most inputs that the budget has room for.
  internal readonly capacity: Size,
}
  claim @taken <= @inputs.size <= @capacity

  // They're in order, and no two share a position.
  claim every later in 0..@inputs.size {
    every at in 0..later { @inputs[at].position < @inputs[later].position }
  }

internal fn Recording.new(capacity: Size) -> Recording {
  claim result.inputs.is_empty() and result.capacity == capacity

  var inputs = List<Input>()
  inputs.reserve_exact(capacity)
  Recording { inputs, taken: 0, capacity }
}

internal fn Recording.is_full(self) -> Bool { @inputs.size == @capacity }

internal fn Recording.add(edit self, input: Input) {
  proved require @inputs.size < @capacity
  proved require every earlier in @inputs { earlier.position < input.position }
  claim @inputs == old @inputs + [input]

  @inputs.push(input)
}

// How many instructions can run from `position` before the next input is due, up to `limit`.
internal fn Recording.steps_until_next(self, position: Size, limit: Size) -> Size {
  if @taken == @inputs.size { limit } else { min(limit, @inputs[@taken].position - position) }
}

internal fn Recording.take_next(edit self) -> u64 {
  require @taken < @inputs.size

  @taken += 1
  @inputs[@taken - 1].value
}

// Makes the inputs that were sent at `position` or later the ones that are still to take.
internal fn Recording.rewind_to(edit self, position: Size) {
  @taken = @inputs.partition_point(input => input.position < position)
}

internal fn Recording.forget_untaken(edit self) { @inputs.truncate(@taken) }
