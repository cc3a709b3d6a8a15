// Compares the check with a slow model on generated stories. The model walks a story's blocks again
// and again, trying every way to tell each line, until it finds no new place to jump to.
import random
import ./author { Bit, Branch, Draft, Row, Step }
import ./checker
import ./story { Problem, Story }

// One way for a text to come out.
data Telling { has_words: Bool = false, jump: Text? = none }

fn tellings(text: [Bit]) -> List<Telling> {
  bit = text.first() else return [Telling {}]
  firsts: List<Telling> = match bit {
    :word(_) | :sum(_) => [Telling { has_words: true }]
    :space | :glue | :change(_, _, _) => [Telling {}]
    :jump(target) => [Telling { jump: target }]
    :conditional(_, yes, no) => tellings(yes) + tellings(no)
    :phrase(_, :silent, alternatives) =>
      alternatives.flat_map(inner => tellings(inner)) + [Telling {}]
    :phrase(_, _, alternatives) => alternatives.flat_map(inner => tellings(inner))
  }

  rests = tellings(text[1..])
  var ways = List<Telling>()
  for first in firsts {
    for rest in rests {
      both = Telling { has_words: first.has_words or rest.has_words, jump: rest.jump }
      ways.push_unique(if first.jump is none { both } else { first })
    }
  }

  ways
}

type Standing = offered | standing_by | absent

// Returns each way that a choice may stand when the story comes to its menu.
fn standings(branch: Branch) -> List<Standing> {
  var ways = tellings(branch.lead + branch.menu_only).map(telling => {
    if telling.has_words {
      Standing.offered
    } else if branch.is_fallback() {
      :standing_by
    } else {
      :absent
    }
  })

  if branch.is_once_only or branch.condition is not none { ways.push(:absent) }
  ways
}

// Each method is told whether the story may arrive from above, and returns whether it may go on
// below.
data Walk { targets: Set<Text> }

fn Walk.block(edit self, steps: [Step], arrives: Bool) -> Bool {
  var goes_on = arrives
  for step in steps {
    goes_on = match step {
      :tell(row) => @row(row, goes_on or (row.name is some(name) and @targets.has(name)))
      :menu(branches) => @menu(branches, goes_on)
    }
  }

  goes_on
}

fn Walk.row(edit self, row: Row, arrives: Bool) -> Bool {
  if not arrives { return false }
  ways = tellings(row.text)
  @targets.extend(ways.filter_map(way => way.jump))
  ways.any(way => way.jump is none)
}

fn Walk.menu(edit self, branches: [Branch], arrives: Bool) -> Bool {
  var goes_on = false
  var passes_over =
    arrives and branches.all(branch => standings(branch).any(way => way != :offered))
  for branch in branches {
    ways = standings(branch)
    is_taken = (arrives and ways.has(:offered)) or (passes_over and ways.has(:standing_by))
    enters_body = @row(branch.row, is_taken)
    if @block(branch.body, enters_body) { goes_on = true }
    if not ways.has(:absent) { passes_over = false }
  }

  goes_on or passes_over
}

fn unreached_passages(draft: Draft) -> List<Problem> {
  var walk = Walk { targets: Set.of([draft.passages[0].name]) }, known = 0
  while walk.targets.size > known {
    known = walk.targets.size
    for passage in draft.passages { _ = walk.block(passage.steps, false) }
  }

  draft.passages
    .filter(passage => not walk.targets.any(name => author.has_target(passage.steps, name)))
    .map(passage => Problem {
      line: passage.line,
      message: "nothing leads to the passage '{passage.name}'",
    })
}

// Finds the jumps by their arrows in the source, where nothing can hide one.
fn broken_jumps(draft: Draft) -> List<Problem> {
  var found = List<Problem>()
  for index, line in draft.source.lines() {
    if line.starts_with("//") { continue }
    for after_arrow in line.split_text("-> ").list()[1..] {
      target = after_arrow.cut('|').0.cut('}').0
      if target == "END" or draft.passage_with(target) is not none { continue }
      reason = if draft.source.contains("({target}) ") {
        "'{target}' is a choice, and not a passage or a rejoining point"
      } else if author.starting_values.has(target) {
        "'{target}' is a variable, and not a passage or a rejoining point"
      } else {
        "nothing is named '{target}'"
      }

      found.push_unique(Problem { line: index + 1, message: "broken jump: {reason}" })
    }
  }

  found
}

test "the check lists just what the model does, in generated stories" {
  set_time_limit(120s)
  var broken_count = 0, unreached_count = 0
  subject = each(author.Subject.visits, :both)
  for seed in 0..2000 {
    draft = author.draft(seed, subject)
    broken = broken_jumps(draft)
    unreached = unreached_passages(draft)
    expect (draft.source, checker.problems(Story.parse(draft.source)))
      == (draft.source, (broken + unreached).sorted_by(problem => problem.line))
    broken_count += broken.size
    unreached_count += unreached.size
  }

  // The stories have to stay varied, or they'd test little.
  expect broken_count > 500 and 1000 < unreached_count < 5000
}

test "a mistake on any line hides no broken jump, and cuts off no passage" {
  set_time_limit(120s)
  slips: List<Text> = [` }`, ` {`, ` \`, " ->"]
  for seed in 0..30 {
    draft = author.draft(seed)
    broken = broken_jumps(draft)
    unreached = unreached_passages(draft)
    for at, line in draft.source.lines() {
      // A heading with a mistake has no name, so the jumps to it really are broken.
      if line == "" or line.starts_with("//") or line.starts_with("==") { continue }
      var written = draft.source.lines().map(other => "{other}")
      written[at] += slips[(seed + at) % slips.size]
      damaged = Story.parse(written.join("\n"))
      expect damaged.mistakes.map(mistake => mistake.line) == [at + 1]

      found = checker.problems(damaged)
      expect found.filter(problem => not (damaged.mistakes + unreached).has(problem)) == broken
    }
  }
}

const mark_chars = ascii_set("*+-")

// Puts a brace against the line's own marks, or against more that are meant as its first word.
fn with_touching_brace(line: Str, edit rng: random.Rng) -> Text {
  words = line.words().list()
  depth = words.find_where(word => word.size > 1 or not mark_chars.has(word[0])) else words.size
  symbol = if depth == 0 { ["*", "+", "-"][rng.below(3)] } else { words[0] }
  extra = symbol.repeat(rng.between(if depth == 0 { 1 } else { 0 }, 2))
  marks = "{words[..depth].join(" ")} {extra}".trim()
  "{marks}\{a|b} {words[depth..].join(" ")}"
}

test "marks that touch a brace make no other line look wrong, whatever was meant by them" {
  set_time_limit(120s)
  for seed in 0..1000 {
    draft = author.draft(seed)
    var rng = random.new(u64(seed)), written = List<Text>(), touched = List<Int>()
    for at, line in draft.source.lines() {
      // A name has to come straight after its marks, so there's no room for a brace.
      is_named = line.starts_with("==") or line.contains(" (r") or line.contains(" (c")
      if line == "" or line.starts_with("//") or is_named or rng.below(10) > 0 {
        written.push(line)
      } else {
        written.push(with_touching_brace(line, edit rng))
        touched.push(at + 1)
      }
    }

    source = written.join("\n")
    damaged = Story.parse(source)
    expect (source, damaged.mistakes.map(mistake => mistake.line)) == (source, touched)

    allowed = damaged.mistakes + unreached_passages(draft)
    expect (source, checker.problems(damaged).filter(problem => not allowed.has(problem)))
      == (source, broken_jumps(draft))
  }
}
