// How far apart checkpoints may be. A gap may be as wide as its age divided by the density, so the
// replay that it takes to go back is about the same share of the distance, however far that is.
//
// This is why README.md's limits for one move hold, whatever the machine writes. Say that a gap may
// be R times its age. Then each two gaps that are left make the age over R + 1 times greater, so
// few are left. Once they'd fit even if each had every page, thinning stops, and R grows no more:
//
//   Budget   Gaps that always fit   R after 20,000 intervals   R after a million
//   16       9                      8                          16
//   32       20                     2                          4
//   64       41                     1                          1

// A density is in these fractions of 1, since a tight budget needs gaps far wider than their age.
const density_unit = 4096

internal type Spacing { internal readonly density: Size, interval: Size, is_tight: Bool }

// Starts at the power of two that `count` rounds down to, which crowds out few of that many
// checkpoints.
internal fn Spacing.new(count: Size, interval: Size, is_tight: Bool) -> Spacing {
  Spacing { density: (density_unit << count.bit_width()) / 2, interval, is_tight }
}

// Lowers the density by a quarter or a third. It stops at each power of two, as those above need.
internal fn Spacing.widen(edit self) {
  claim @density < old @density or @density == 0

  @density = if @density.is_power_of_two() { @density * 3 / 4 } else { @density * 2 / 3 }
}

// Whether the checkpoint at `position` can be dropped, to leave one gap from `before` to `after`.
// At density 0, any can.
internal fn Spacing.is_crowded(self, before: Size, position: Size, after: Size, now: Size) -> Bool {
  // A gap's age is the distance of the shortest move into it. But with room for only a few, that
  // would keep the very newest and none between, so a tight budget goes by the checkpoint's age.
  age: Size = if @is_tight { now - position } else { now - after + @interval }
  i128(after - before) * @density <= i128(age) * density_unit
}
