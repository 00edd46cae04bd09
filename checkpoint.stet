// A position that the engine can go back to, and where its registers and pages are.
internal data Checkpoint {
  position: Size,
  // The lowest call depth from here up to the next checkpoint, or to the engine's position.
  lowest_depth: Int,
  // Where its registers are in History's `machines`.
  machine_index: Size,
  // Where its pages begin in the Memory's undo log. They end where the next checkpoint's begin.
  mark: Size,
}
