// Checks README.md's limits on replaying, for runs of any length and many ways of writing. There
// are too many long runs for a test. An argument gives the number of runs for each limit.
import random
import rewind { Engine }
import ../fixtures/limits { Limit }
import ../fixtures/sizes { page_size, zeros }
import ../fixtures/sweeper { Habit, Sweeper }

const pages = 8

fn draw_span(edit rng: random.Rng) -> Size { 1 + rng.below(1 << rng.below(14)) }

fn draw_habit(edit rng: random.Rng) -> Habit {
  match rng.below(4) {
    0 => :steady
    1 => :erratic(draw_span(edit rng))
    else => :bursts(draw_span(edit rng), draw_span(edit rng))
  }
}

// The most that was replayed, as a multiple of the distance.
data Worst { jump: F64 = 0.0, walk: F64 = 0.0 }

// A move replays from the checkpoint before its target, so a gap's last position is its worst.
fn Worst.note_gaps(edit self, checkpoints: [Size], furthest: Size) {
  for at in 1..checkpoints.size {
    target = checkpoints[at] - 1
    @jump = max(@jump, F64(target - checkpoints[at - 1]) / F64(furthest - target + 1))
  }
}

fn Worst.note_run(edit self, habit: Habit, budget: Size, length: Size) {
  var engine = Engine.new(Sweeper { pages, habit, size: 64 }, zeros(pages * page_size), budget, 1)
  for _ in 0..length {
    engine.step()
    @note_gaps(engine.checkpoints(), engine.position)
  }

  var replayed = 0
  for distance in 1..=min(length, 20_000) {
    checkpoints = engine.checkpoints()
    @note_gaps(checkpoints, length)
    engine.step_back()
    replayed += engine.position - checkpoints[checkpoints.size - 2]
    @walk = max(@walk, F64(replayed) / F64(distance + 1))
  }
}

fn main() {
  runs = Env.args().first()?.to_int() else 20
  for limit in Limit.all {
    var rng = random.new(1), worst = Worst {}
    for _ in 0..runs {
      least = limit.times * pages * page_size
      budget = least + rng.below(least >> rng.below(15))
      worst.note_run(
        draw_habit(edit rng),
        budget,
        limit.length - rng.below(limit.length >> rng.below(4)),
      )
    }

    Console.print("{limit}: a move {worst.jump.to_fixed(1)}, and a walk {worst.walk.to_fixed(1)}")
    if worst.jump > F64(limit.jump) or worst.walk > F64(limit.walk) {
      panic("that's over the limit")
    }
  }
}
