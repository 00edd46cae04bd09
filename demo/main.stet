// A debugging session. A game ends with no lives left, and we go back to find out who took them.
import rewind { Engine }
import ./cpu { Cpu, lives, memory_size, rom }

fn show(what: Str, engine: Engine<Cpu>) {
  cpu = engine.machine
  Console.print(
    "{what.pad_end(22)}{engine.position.with_commas().pad_start(10)}"
      + "  lives={engine.memory.bytes[lives]} count={cpu.register(:count)}"
      + "  pc {cpu.pc}: {rom[cpu.pc]}"
  )
}

fn main() {
  image = List.filled(memory_size, u8(0))
  var engine = Engine.new(Cpu {}, image, budget: 170_000, interval: 1000)
  engine.run(10_000_000)
  show("The game is over", engine)
  end = (engine.position, engine.machine, engine.memory.bytes)
  ages = engine.checkpoints().map(position => (engine.position - position) / 1000)

  // A breakpoint is any test of the registers and memory.
  _ = engine.run_back_to_breakpoint((_, memory) => memory.bytes[lives] != 0)
  show("The last life is here", engine)
  engine.run_back_to_entry()
  show("The function's entry", engine)
  engine.step_back()
  show("Its caller", engine)
  engine.step_back()
  show("The bug", engine)

  engine.go_to(end.0)
  is_same = (engine.position, engine.machine, engine.memory.bytes) == end
  show(if is_same { "The same end again" } else { "A different end" }, engine)
  Console.print("\nThe checkpoints' ages were, in thousands of instructions:\n{ages}")
}
