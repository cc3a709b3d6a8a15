// Plays a story a turn at a time. A turn runs from one choice to the next menu, or to the end.
import ./flow
import ./loops { LoopWatch }
import ./narrator { Narrator }
import ./paragraphs { Fragment }
import ./prose
import ./story { Problem, Story }
import ./sums { SumError }
import ./tally { Tally }
import ./trail { Step }
import ./variables { Number }

const max_turn_lines = 1_000_000

// How many lines one turn may tell. Only tests ask for fewer than the most.
pub type LineLimit = Int where 1 <= it <= max_turn_lines

// A choice as it stands in a menu. `lead` is the part of its text that is told if it's taken.
pub data Offer { line: Size, text: Text, lead: List<Fragment> }

pub type Player {
  pub readonly story: read Story,
  pub readonly told: List<Fragment> = [],  // The text of the latest turn.
  pub readonly menu: List<Offer> = [],     // This is empty once the story has stopped.
  pub readonly problem: Problem? = none,   // What stopped the story, unless it reached an end.
  pub readonly spent: Set<Size> = Set(),   // The once-only choices that have been taken.
  narrator: Narrator,
  line_limit: LineLimit,
  tally: Tally = Tally(),
  pub readonly steps: ProofOnly<List<Step>> = proof_only([]),
}
  // Each line that's told is the one that the story leads to, and so is each choice on the menu.
  claim trail.is_trail(@story, @steps)
  claim every offer in @menu {
    trail.place_after(@story, @steps.last()) is some(first)
      and flow.is_in_menu(@story.flow.marks, first, offer.line)
  }

  // The menu is in the order that it's written, and its conditions hold.
  claim every at in 1..@menu.size { @menu[at - 1].line < @menu[at].line }
  claim every offer in @menu { @is_allowed(offer.line) }

  // Just the once-only choices that have been told are spent, and none is told twice.
  claim every line: Size {
    @spent.has(line) == (is_once_only(@story, line) and any step in @steps { step.line == line })
  }
  claim every at, step in @steps {
    every earlier in 0..at {
      if is_once_only(@story, step.line) { @steps[earlier].line != step.line }
    }
  }

  // A spent choice is never on the menu, and it stays spent.
  claim every offer in @menu { not @spent.has(offer.line) }
  claim every method { (old @steps).is_prefix_of(@steps) }
  claim every method {
    every line in old @spent { @spent.has(line) }
  }

  claim @tally.count <= @line_limit

spec fn is_once_only(story: Story, line: Int) -> Bool {
  0 <= line < story.lines.size and story.lines[line].role is :choice(choice) and choice.is_once_only
}

spec fn Player.place(self) -> Size? { trail.place_after(@story, @steps.last()) }

// How many lines were told before this turn, going by its tally.
spec fn Player.turn_start(self) -> Int { @steps.size - @tally.count }

// Whether the story is at this position, or gets there by passing over an empty menu.
spec fn Player.is_at(self, position: Size?) -> Bool {
  position == @place()
    or (@place() is some(first)
      and @story.flow.marks.get(first) is some(:choice(_))
      and position == @story.flow.rejoins[first]
      and every line: Size { not @must_offer(line) })
}

// A turn only stops at a problem, at a menu that leaves nothing out, or where the story ends.
spec fn Player.has_finished_turn(self) -> Bool {
  if @problem is none {
    (not @menu.is_empty() or trail.may_end(@story, @place())) and every line: Size {
      if @must_offer(line) { @offers(line) }
    }
  }
}

// Whether the story has come to this choice's menu, and nothing can keep the choice off it.
spec fn Player.must_offer(self, line: Size) -> Bool {
  @place() is some(first)
    and flow.is_in_menu(@story.flow.marks, first, line)
    and shows_unbraced_words(@story, line)
    and not @spent.has(line)
    and @is_allowed(line)
}

spec fn Player.is_allowed(self, line: Size) -> Bool {
  condition = @story.choice_at(line).condition else return true
  condition.holds(@narrator.values) catch _ { false }
}

// Whether every choice that has been told, from this step on, is a fallback.
spec fn Player.only_falls_back(self, from: Int) -> Bool {
  every at, step in @steps {
    if at >= from and @story.lines.get(step.line) is some(line) and line.role is :choice(choice) {
      choice.is_fallback()
    }
  }
}

// Whether every variable is as it was, unless a line that's been told, from this step on, has a
// change to it.
spec fn Player.only_told_changes(self, from: Int, before: Map<Text, Number>) -> Bool {
  every name: Text {
    @narrator.values.variables.get(name) == before.get(name) or any at, step in @steps {
      at >= from
        and @story.lines.get(step.line) is some(line)
        and prose.has_change_to(line.text, name)
    }
  }
}

spec fn Player.only_told_changes_since(self, before: Player) -> Bool {
  @only_told_changes(before.steps.size, before.narrator.values.variables)
}

spec fn Player.offers(self, line: Size) -> Bool {
  any offer in @menu { offer.line == line }
}

spec fn shows_unbraced_words(story: Story, line: Size) -> Bool {
  line < story.lines.size
    and story.lines[line].role is :choice(choice)
    and (prose.tells_unbraced_words(choice.lead) or prose.tells_unbraced_words(choice.menu_only))
}

// Plays up to the first menu.
pub fn Player.new(story: Story, line_limit: LineLimit = max_turn_lines) -> Player uses nothing {
  require story.mistakes.is_empty()
  claim result.has_finished_turn() and result.only_falls_back(0)
  claim terminates
  claim result.steps.size <= 1_000_000
  claim result.only_told_changes(0, story.starting_values)
  claim result.problem is none or result.menu.is_empty()

  var player = Player { story, narrator: Narrator(story.starting_values), line_limit }
  if not story.lines.is_empty() {
    player.play_from(0) catch e { player.problem = e }
  }

  player
}

pub fn Player.menu_texts(self) -> List<Text> { @menu.map(offer => offer.text) }

// Takes the choice at this index of the menu, and plays up to the next menu.
pub fn Player.choose(edit self, index: Size) uses nothing {
  require index < @menu.size

  // The choice is the next line that's told.
  claim @steps.get((old @steps).size) is some(step) and step.line == (old @menu)[index].line
  claim @has_finished_turn() and @only_falls_back((old @steps).size + 1)

  // Every turn ends, within a million lines.
  claim terminates
  claim @steps.size <= (old @steps).size + 1_000_000

  claim @only_told_changes_since(old self)

  // A turn that ends in an error offers no menu.
  claim @problem == old @problem or @menu.is_empty()

  // Taking a once-only choice spends it.
  claim if is_once_only(old @story, (old @menu)[index].line) { @spent.has((old @menu)[index].line) }

  offer = @menu[index]
  @menu = []
  @told = offer.lead
  @tally = Tally()
  @play_from(@play_line(offer.line)) catch e { @problem = e }
}

fn Player.play_from(edit self, start: Size?) {
  proved require @menu.is_empty() and start == @place()
  claim if succeeds { @has_finished_turn() } else { @menu.is_empty() }
  claim @only_told_changes_since(old self)
  claim @only_falls_back((old @steps).size)
  claim @turn_start() == (old self).turn_start()

  var position = start, watch = LoopWatch(@story)
  while position is some(at) {
    invariant position is none or @menu.is_empty()
    invariant not @menu.is_empty() or @is_at(position)

    // Each time round, the turn tells a line, or else moves down past an empty menu.
    decreases (@line_limit - @tally.count, @story.lines.size - (position else @story.lines.size))

    position = if @story.lines[at].role is :choice(_) { @open_menu(at) } else { @play_line(at) }

    next = position else break
    watch.follow(at, next, @spent, @narrator)

    // A sum that may yet stop the loop is given the rest of the turn to do so.
    if watch.found is some(endless) and (not endless.may_fail or @tally.count == @line_limit) {
      fail @stop_runaway(endless.line, "the story loops here for ever, with no choice to offer")
    }
  }
}

// Keeps just enough of the turn's text to show how the story got into its loop.
fn Player.stop_runaway(edit self, at: Size, message: Str) -> Problem {
  if @tally.first_repeat is some(size) { @told.truncate(size) }
  Problem { line: @story.lines[at].number, message }
}

fn sum_problem(story: Story, at: Size, reason: SumError) -> Problem {
  Problem { line: story.lines[at].number, message: reason.message }
}

// Offers the menu that begins at this line. If it's empty, returns the line to play instead.
fn Player.open_menu(edit self, first: Size) -> Size? {
  proved require @menu.is_empty() and @place() == first
  claim if succeeds and result is not none { @menu.is_empty() }
  claim if succeeds and @menu.is_empty() { @is_at(result) }
  claim if not @menu.is_empty() { @has_finished_turn() }

  // A choice is only taken without asking if it's a fallback whose condition holds.
  claim if @steps.get((old @steps).size) is some(step) {
    @story.choice_at(step.line).is_fallback() and (old self).is_allowed(step.line)
  }

  claim @only_told_changes_since(old self)
  claim succeeds or @menu.is_empty()
  claim @steps.size <= (old @steps).size + 1
  claim @turn_start() == (old self).turn_start()
  claim if succeeds and result is some(next) { @steps.size > (old @steps).size or next > first }

  choices = flow.menu(@story.flow.marks, first)
  prove every line: Size {
    if @must_offer(line) { choices.has(line) }
  }

  available = @available(choices)
  prove every line: Size {
    if @must_offer(line) { available.has(line) }
  }

  spec before = self
  @offer(available)
  prove every line: Size {
    if @must_offer(line) { before.must_offer(line) }
  }

  prove every line: Size {
    if @must_offer(line) { @offers(line) }
  }

  if not @menu.is_empty() { return none }

  match available.first_where(line => @story.choice_at(line).is_fallback()) {
    some(fallback) => @play_line(fallback)
    none => @story.flow.rejoins[first]
  }
}

// Returns the choices that aren't spent, and whose conditions hold.
fn Player.available(self, choices: [Size]) -> List<Size> {
  proved require every at in 1..choices.size { choices[at - 1] < choices[at] }
  claim if succeeds {
    every at in 1..result.size { result[at - 1] < result[at] }
  }

  claim if succeeds {
    every line: Size {
      result.has(line) == (choices.has(line) and not @spent.has(line) and @is_allowed(line))
    }
  }

  var available = List<Size>()
  for line in choices {
    if not @spent.has(line) and @ask_condition(line) { available.push(line) }
  }

  available
}

fn Player.ask_condition(self, line: Size) -> Bool {
  condition = @story.choice_at(line).condition else return true
  condition.holds(@narrator.values) catch e { fail sum_problem(@story, line, e) }
}

// Puts each of these choices on the menu, unless it has no text to show.
fn Player.offer(edit self, available: [Size]) {
  proved require every line in available { not @spent.has(line) and @is_allowed(line) }
  proved require every line in available {
    @place() is some(first) and flow.is_in_menu(@story.flow.marks, first, line)
  }

  proved require @menu.is_empty()
  proved require every at in 1..available.size { available[at - 1] < available[at] }
  claim identical(@narrator.values, old @narrator.values)
  claim every offer in @menu { available.has(offer.line) }
  claim every line in available {
    if succeeds and shows_unbraced_words(@story, line) { @offers(line) }
  }

  for at, line in available {
    invariant identical(@narrator.values, old @narrator.values)
    invariant if @menu.last() is some(offer) { at > 0 and offer.line <= available[at - 1] }
    invariant every done in available[..at] {
      if shows_unbraced_words(@story, done) { @offers(done) }
    }

    invariant every later in 1..@menu.size { @menu[later - 1].line < @menu[later].line }

    choice = @story.choice_at(line)
    var lead = List<Fragment>(), menu_only = List<Fragment>()
    {
      _ = @narrator.tell(line, choice.lead, edit lead)
      _ = @narrator.tell(line, choice.menu_only, edit menu_only)
    } catch e {
      @menu = []
      fail sum_problem(@story, line, e)
    }

    if paragraphs.join(lead + menu_only) is [text] { @menu.push(Offer { line, text, lead }) }
  }
}

// Tells a line's text, which for a choice takes it, and returns the line to play next.
fn Player.play_line(edit self, at: Size) -> Size? {
  // No once-only choice is taken twice, not even a fallback, which is never on a menu.
  proved require not @spent.has(at)
  claim if is_once_only(old @story, at) and old @tally.count < @line_limit { @spent.has(at) }

  // No menu is passed over while it has something to offer.
  proved require @story.flow.marks.get(at) is some(:choice(_))
    or every line: Size { not @must_offer(line) }

  proved require @menu.is_empty() and trail.may_tell(@story, @place(), at)
  claim if succeeds { result == @place() }

  // The line is told, unless the turn has told all that it may.
  claim if old @tally.count < @line_limit {
    @steps.get((old @steps).size) is some(step) and step.line == at
  } else {
    fails problem and problem.line == @story.lines[at].number and @steps == old @steps
  }

  claim @turn_start() == (old self).turn_start()
  claim @only_told_changes_since(old self)

  if @tally.count == @line_limit {
    fail @stop_runaway(at, "the story runs for over a million lines here, with no choice to offer")
  }

  @tally.add(at, @told.size)
  line = @story.lines[at]
  if line.role is :choice(choice) and choice.is_once_only { @spent.add(at) }
  if line.name is some(name) { @narrator.count_visit(name) }

  if line.starts_paragraph and line.role is not :choice(_) { @told.push(:paragraph_break) }
  jump = @narrator.tell(at, line.text, edit @told) catch e {
    @steps = proof_only(@steps + [Step { line: at, jump: none }])
    fail sum_problem(@story, at, e)
  }

  @told.push(:line_break)
  @steps = proof_only(@steps + [Step { line: at, jump }])

  target = jump else return @story.flow.next[at]
  next = try @story.destination(line, target)

  // A jump from outside visits a passage even if it skips the heading.
  landing = @story.lines[next]
  if landing.role is not :heading and landing.passage is some(passage) and line.passage != passage {
    @narrator.count_visit(passage)
  }

  next
}
