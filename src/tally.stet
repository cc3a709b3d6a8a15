// Keeps track of the lines that one turn has told, in case it runs away.

pub type Tally {
  pub readonly count: Size = 0,

  // How many fragments the turn had told when it first came back to a line.
  pub readonly first_repeat: Size? = none,
  seen: Set<Size> = Set(),
}

pub fn Tally.new() -> Tally { Tally {} }

// Call this before each line is told.
pub fn Tally.add(edit self, line: Size, fragment_count: Size) {
  @count += 1
  if @first_repeat is not none { return }
  if @seen.has(line) { @first_repeat = fragment_count } else { @seen.add(line) }
}
