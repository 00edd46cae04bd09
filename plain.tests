// A mistake in the plain run could make the engine's claims say nothing, so it's tested too.
import ./tests/scrambler { every_state, first_state }

type MemorySize = Int where 0 <= it <= 1500

test "the plain run is the model's, whatever the log holds" (seed: u64, size: MemorySize) {
  inputs = [0, 7, 8, 39].map(position => Input { position, value: seed })
  states = every_state(first_state(seed, size, 40), inputs)
  var machine = states[0].machine, memory = Memory.new(states[0].bytes, 40 * page_count(size))
  for at, state in states {
    input = inputs.first_where(sent => sent.position == at)?.value
    expected = states.get(at + 1).map(after => State { machine: after.machine, bytes: after.bytes })
    expect stepped_plainly(State { machine: state.machine, bytes: state.bytes }, input) == expected
    expect stepped(machine, memory, input) == expected
    if at < states.size - 1 { advance(edit machine, edit memory, input) }
    if at % 3 == 0 { _ = memory.begin_period() }
  }
}
