#!/bin/sh
# The proofs take it that nobody can see the log, or change the state behind the engine's back. Only
# the package's types ensure that, so this tries each way round them from a user's program.
set -eu
package=$PWD
work=$(mktemp -d)
trap 'rm -rf "$work"' EXIT
stet new "$work/app" tool empty
cd "$work/app"
stet add "$package" you/rewind

# Runs a program that has the line $1 in its machine's step, $2 in its main, and $3 where the
# machine takes an input.
run() {
  cat >src/main.stet <<END
import bytes
import you/rewind { Engine, Machine, Memory }

data Cpu { seen: Int = 0 }

Cpu is Machine {
  fn step(edit self, edit memory: Memory) {
    memory.write(0, 1)
    $1
  }

  fn take_sent_input(edit self, input: u64, edit memory: Memory) {
    memory.write(0, u8.wrap(input))
    $3
  }

  fn is_halted(self) -> Bool { false }
  fn call_depth(self) -> Int { 0 }
  fn size_in_bytes(self) -> Size { bytes.memory_size(self) else panic("it can be measured") }
}

fn fresh() -> Engine<Cpu> { Engine.new(Cpu {}, [0], 10_000) catch _ { panic("it fits") } }

fn main() {
  var engine = fresh()
  engine.step()
  $2
  Console.print("seen: {engine.machine.seen}")
}
END
  stet run src/main.stet 2>&1
}

expect() {
  printed=$(run "$2" "${3:-}" "${4:-}") || true
  case $printed in
    *"$1"*) ;;
    *) echo "'$2${3:-}${4:-}' should give '$1', but gave: $printed" && exit 1 ;;
  esac
}

expect 'seen: 1' '@seen = memory.bytes[0]'

# Seeing the log, or the world.
expect 'error: private-field' '@seen = memory.log_size'
expect 'error: private-field' '@seen = memory.capacity'
expect 'error: private-field' '@seen = memory.flagged_size'
expect 'error: private-field' '@seen = memory.merged_size'
expect 'error: not-printable' '@seen = "{memory}".size'
expect 'error: effect-not-allowed' '@seen = Clock.now().ms()'
expect 'error: effect-not-allowed' '' '' '@seen = Clock.now().ms()'
expect 'error: effect-not-allowed' '' '_ = engine.run_back_to_breakpoint((_, _) => Clock.now().ms() > 0)'
expect 'error: effect-not-allowed' '' '_ = engine.run_to_breakpoint(1, (_, _) => Clock.now().ms() > 0)'
expect 'seen: -1' '@seen = bytes.memory_size(memory) else -1'

# Changing the memory without logging it.
expect 'error: private-field' 'memory.bytes[0] = 2'
expect 'error: private-field' 'memory = fresh().memory'
expect 'error: unmet-trait' '_ = replace(edit memory, copy memory)'
expect 'error: not-public' 'memory = memory.duplicate()'
expect 'error: not-public' 'memory = Memory.new([0], 2)'
expect 'error: not-public' 'memory.undo_to(0)'
expect 'error: not-public' '_ = memory.begin_period()'

# Changing the state between moves, which a replay wouldn't repeat.
expect 'error: private-field' '' 'engine.memory.write(0, 2)'
expect 'error: private-field' '' 'engine.machine.seen = 2'
expect 'error: private-field' '' 'engine.position = 2'

# Changing the recording.
expect 'error: private-field' '' 'engine.present = 0'
expect 'error: private-field' '' 'engine.recording.inputs.clear()'
expect 'error: immutable' '' 'engine.inputs()[0].value = 2'
