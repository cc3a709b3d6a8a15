// Collects what decides how a loop goes on, from the lines that it passes.
import ./conditions { Condition }
import ./flow
import ./prose { Piece }
import ./story { Story }

// A choice's condition, or a pair of braces.
pub type Influence = condition(read Condition) | piece(line: Size, read Piece)

fn Influence.names(self) -> List<Text> {
  match self {
    :condition(condition) => condition.names()
    :piece(_, :conditional(condition, _)) => condition.names()
    :piece(_, :sum(sum)) => sum.names()
    :piece(_, :change(change)) => change.inputs()
    :piece(_, :words(_) | :glue | :jump(_) | :phrase(_, _)) => []
  }
}

pub type Influences {
  story: read Story,
  passed: Set<Size> = Set(),
  pub readonly steering: List<Influence> = [],  // These decide where the story goes.
  pub readonly fallible: List<Influence> = [],  // These decide whether a sum fails.
  steering_names: Set<Text> = Set(),

  // What decides each variable, until that variable is found to steer.
  waiting: Map<Text, List<Influence>> = Map(),
}

pub fn Influences.new(story: Story) -> Influences { Influences { story } }

// The first choice of a menu stands for all of it.
pub fn Influences.add_line(edit self, at: Size, spent: Set<Size>) {
  if @passed.has(at) { return }
  @passed.add(at)

  story = @story
  if story.lines[at].role is :choice(_) {
    @add_menu(at, spent)
  } else {
    @add_text(at, story.lines[at].text, :story_text)
  }
}

fn Influences.add_menu(edit self, first: Size, spent: Set<Size>) {
  story = @story
  for line in flow.menu(story.flow.marks, first) {
    if spent.has(line) and not counts_whole_menus(story) { continue }
    choice = story.choice_at(line)
    if choice.condition is some(condition) { @add_steering(:condition(condition)) }
    @add_text(line, choice.lead, :menu_text)
    @add_text(line, choice.menu_only, :menu_text)
    if choice.is_fallback() or counts_whole_menus(story) {
      @add_text(line, story.lines[line].text, :story_text)
    }
  }
}

// A loop never looks at a spent choice, and never takes any choice but a fallback. In a story with
// no variables, the conditions and text of those choices count as influences all the same. That
// decides which error a runaway loop gets: after `* {a < 5000000} Go` is spent, its condition still
// hasn't repeated by the turn's limit, so a loop through `a` "runs for over a million lines". With
// a VAR line, the same loop "loops here for ever".
fn counts_whole_menus(story: Story) -> Bool { story.starting_values.is_empty() }

// A menu's words decide whether a choice is offered. Elsewhere, only jumps steer the story.
type TextKind = menu_text | story_text

fn Influences.add_text(edit self, line: Size, pieces: [Piece], kind: TextKind) {
  from pieces

  for piece in prose.flatten(pieces) {
    influence = Influence.piece(line, piece)
    parts = piece.flatten()
    picks_words = kind == :menu_text and not piece.alternatives().is_empty()
    if picks_words or parts.any(part => part is :jump(_)) { @add_steering(influence) }
    if parts.any(part => may_fail(part)) { @fallible.push(influence) }

    for part in parts {
      :change(change) = part else continue
      if @steering_names.has(change.name) {
        @add_steering(influence)
      } else {
        @waiting.get_or_insert(change.name, []).push(influence)
      }
    }
  }
}

// Whatever decides a variable that steers, steers too.
fn Influences.add_steering(edit self, first: Influence) {
  from first

  var found: List<Influence> = [first]
  while found.pop() is some(influence) {
    decreases (@waiting.size, found.size)

    @steering.push(influence)
    for name in influence.names() {
      @steering_names.add(name)
      if @waiting.swap_remove(name) is some(more) { found.append(more) }
    }
  }
}

fn may_fail(piece: Piece) -> Bool {
  match piece {
    :words(_) | :glue | :jump(_) | :phrase(_, _) => false
    :sum(sum) => sum.may_fail()
    :change(_) => true  // Even `{n = 0}` may make another sum fail.
    :conditional(condition, _) =>
      condition.tests().any(test => test.left.may_fail() or test.right.may_fail())
  }
}
