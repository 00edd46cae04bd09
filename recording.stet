// The inputs that have been sent. They're kept apart from the checkpoints, so that neither thinning
// nor going back can lose one.

// The machine took `value` in going from `position` to the next one.
pub data Input { position: Size, value: u64 }

// The value that was sent at a position, if any was.
internal spec fn input_at(inputs: [Input], position: Int) -> u64? {
  opaque

  claim if result is none {
    every input in inputs { input.position != position }
  }

  claim if result is some(value) {
    any input in inputs { input.position == position and input.value == value }
  }

  at = try inputs.find_where(input => input.position == position)
  inputs[at].value
}

internal type Recording {
  internal readonly inputs: List<Input>,
  // How many of them are before the engine's position. Keeping this spares each step a search.
  taken: Size,
  // The most inputs that the budget has room for.
  internal readonly capacity: Size,
}
  claim @taken <= @inputs.size <= @capacity

  // They're in order, and no two share a position.
  claim every later in 0..@inputs.size {
    every at in 0..later { @inputs[at].position < @inputs[later].position }
  }

  claim every method { @capacity == old @capacity }

// Just the inputs that were sent before `position` have been taken.
internal spec fn Recording.is_at(self, position: Int) -> Bool {
  (@taken == 0 or @inputs[@taken - 1].position < position)
    and (@taken == @inputs.size or position <= @inputs[@taken].position)
}

// Every input was sent before `end`.
internal spec fn Recording.ends_by(self, end: Int) -> Bool {
  @inputs.is_empty() or @inputs[@inputs.size - 1].position < end
}

internal fn Recording.new(capacity: Size) -> Recording {
  claim result.inputs.is_empty() and result.capacity == capacity

  var inputs = List<Input>()
  inputs.reserve_exact(capacity)
  Recording { inputs, taken: 0, capacity }
}

internal fn Recording.is_full(self) -> Bool { @inputs.size == @capacity }

internal fn Recording.add(edit self, input: Input) {
  proved require @inputs.size < @capacity
  proved require @ends_by(input.position) and @is_at(input.position)
  claim @inputs == old @inputs + [input] and @is_at(input.position)
  claim every at in 0..input.position { input_at(@inputs, at) == input_at(old @inputs, at) }

  @inputs.push(input)
}

// The index of the input that was sent at `position`, if any was.
internal fn Recording.find(self, position: Int) -> Size? {
  claim if result is some(found) {
    found < @inputs.size and @inputs[found].position == position
  } else {
    every input in @inputs { input.position != position }
  }

  index = @inputs.partition_point(input => input.position < position)
  if index < @inputs.size and @inputs[index].position == position { index } else { none }
}

internal fn Recording.set_value(edit self, index: Size, value: u64) {
  proved require index < @inputs.size
  claim every at in 0..@inputs[index].position {
    input_at(@inputs, at) == input_at(old @inputs, at)
  }

  @inputs[index].value = value
}

// How many instructions can run from `position` before the next input is due, up to `limit`.
internal fn Recording.steps_until_next(self, position: Size, limit: Size) -> Size {
  proved require @is_at(position)
  claim result <= limit
  claim @is_at(position + result) and (result == limit or not @is_at(position + result + 1))

  if @taken == @inputs.size { limit } else { min(limit, @inputs[@taken].position - position) }
}

internal fn Recording.take_next(edit self) -> u64 {
  require @taken < @inputs.size
  claim every position: Size {
    if (old self).is_at(position) and not (old self).is_at(position + 1) {
      input_at(@inputs, position) == result and @is_at(position + 1)
    }
  }

  @taken += 1
  @inputs[@taken - 1].value
}

// Makes the inputs that were sent at `position` or later the ones that are still to take.
internal fn Recording.rewind_to(edit self, position: Size) {
  claim @is_at(position)

  @taken = @inputs.partition_point(input => input.position < position)
}

internal fn Recording.forget_untaken(edit self) {
  claim every position: Size {
    if (old self).is_at(position) {
      @is_at(position)
        and @ends_by(position)
        and @inputs == (old @inputs).filter(input => input.position < position)
        and every at in 0..position { input_at(@inputs, at) == input_at(old @inputs, at) }
    }
  }

  @inputs.truncate(@taken)
}

internal proof fn none_is_due(recording: Recording, position: Int) {
  require recording.is_at(position) and recording.is_at(position + 1)
  claim input_at(recording.inputs, position) is none
}
