// Compares the player with a slow model on generated stories. The model treats a story as nested
// blocks that it never parses, so it shares nothing with the real code but the rules.
import random
import ./author { Bit, Branch, Draft, Question, Row, Step, Subject }
import ./checker
import ./game { Game }
import ./paragraphs { Fragment }
import ./plain_paragraphs
import ./player { Player }
import ./story { Story }

pub type Ending =
  | menu(List<Text>)
  | finished
  | broken_jump(line: Int)
  | too_large(line: Int)
  | zero_divisor(line: Int)
  | endless
  | too_long(line: Int)

pub data Turn { paragraphs: List<Text>, ending: Ending }

type Outcome = fell_through | jumped(target: Text, line: Int) | stopped

type Fault = too_large | zero_divisor

// Without variables, no generated turn that does end has anywhere near this many jumps.
const endless_jumps = 400

// By now the player has begun to watch for an endless loop.
const long_loop_jumps = 20

// `text_size` is how many fragments the turn had when it came to the row.
data ToldRow { line: Int, text_size: Size }

pub type Model {
  picks: List<Int>,
  line_limit: Int,
  pub turns: List<Turn> = [],
  told: List<Fragment> = [],
  visits: Map<Text, Int> = Map(),
  variables: Map<Text, Int> = author.starting_values,
  tellings: Map<Int, Int> = Map(),  // By each phrase's id.
  taken: Set<Int> = Set(),          // The lines of the choices that have been taken.
  entered: List<Text> = [],         // The passage that each jump has led into.
  jumps_this_turn: Int = 0,
  rows: List<ToldRow> = [],   // Those of this turn.
  states: Set<Text> = Set(),  // All but the visits, at each of this turn's jumps.
  long_loops: Int = 0,        // How many turns went round for a long time, and then ended.
}

// Plays a whole game. Each pick is an index, which is wrapped round to fit its menu.
pub fn played(draft: Draft, picks: [Int], line_limit: Int = 1_000_000) -> Model {
  var model = Model { picks: picks.reversed(), line_limit }
  model.play(draft)
  model
}

fn Model.play(edit self, draft: Draft) {
  from draft

  var outcome = Outcome.jumped(draft.passages[0].name, 0)
  while outcome is :jumped(target, line) and target != "END" {
    passage = draft.passage_with(target) else return @end_turn(:broken_jump(line))
    @jumps_this_turn += 1
    if @is_endless(draft, target) { return @stop_turn(:endless) }

    // Coming from elsewhere is a visit, by whichever door. The heading counts its own.
    if @entered.last() != passage.name and target != passage.name {
      @visits.increment(passage.name)
    }

    @entered.push(passage.name)
    outcome = @play_from(passage.steps, target)
  }

  if outcome != :stopped { @end_turn(:finished) }
}

fn Model.is_endless(edit self, draft: Draft, target: Str) -> Bool {
  match draft.subject {
    :visits => @jumps_this_turn > endless_jumps
    :variables => {
      @states.add("{target} {@variables} {@tellings} {@taken.size}")
      @states.size < @jumps_this_turn
    }
    :both => false  // There's no simple way to know, so the turn runs to its limit.
  }
}

fn Model.fail_turn(edit self, fault: Fault, line: Int) -> Outcome {
  @end_turn(if fault == :too_large { :too_large(line) } else { :zero_divisor(line) })
  :stopped
}

fn Model.end_turn(edit self, ending: Ending) {
  @turns.push(Turn { paragraphs: plain_paragraphs.join(@told), ending })
  if ending is not :endless | :too_long(_) and @jumps_this_turn > long_loop_jumps {
    @long_loops += 1
  }

  @told = []
  @rows = []
  @states = Set()
  @jumps_this_turn = 0
}

// Only keeps the text up to the first row that the turn had already told.
fn Model.stop_turn(edit self, ending: Ending) {
  for at, row in @rows {
    if not @rows[..at].any(earlier => earlier.line == row.line) { continue }
    @told.truncate(row.text_size)
    break
  }

  @end_turn(ending)
}

// Plays from the named row to the end of its block, and then the rest of each block around that.
fn Model.play_from(edit self, steps: [Step], name: Str) -> Outcome {
  from steps

  at = steps.find_where(step => author.has_target([step], name)) else panic("it's in these steps")
  :menu(branches) = steps[at] else return @play_block(steps[at..])
  for branch in branches {
    if not author.has_target(branch.body, name) { continue }
    outcome = @play_from(branch.body, name)
    if outcome != :fell_through { return outcome }
  }

  @play_block(steps[at + 1..])
}

fn Model.play_block(edit self, steps: [Step]) -> Outcome {
  from steps

  for step in steps {
    outcome = match step {
      :tell(row) => {
        if row.starts_paragraph { @told.push(:paragraph_break) }
        @play_row(row)
      }
      :menu(branches) => @play_menu(branches)
    }

    if outcome != :fell_through { return outcome }
  }

  :fell_through
}

fn Model.play_row(edit self, row: Row) -> Outcome {
  from row

  if @rows.size + 1 > @line_limit {
    @stop_turn(:too_long(row.line))
    return :stopped
  }

  @rows.push(ToldRow { line: row.line, text_size: @told.size })
  if row.name is some(name) { @visits.increment(name) }
  telling = @tell(row.text)
  @told += telling.fragments + [Fragment.line_break]
  if telling.fault is some(fault) { return @fail_turn(fault, row.line) }
  if telling.jump is some(target) { :jumped(target, row.line) } else { :fell_through }
}

data Shown { branch: read Branch, text: Text, lead: List<Fragment> }

fn Model.play_menu(edit self, branches: [Branch]) -> Outcome {
  from branches

  var available = List<read Branch>()
  for branch in branches {
    if branch.is_once_only and @taken.has(branch.row.line) { continue }
    if branch.condition is some(question) {
      holds = @answer(question) catch fault { return @fail_turn(fault, branch.row.line) }
      if not holds { continue }
    }

    available.push(branch)
  }

  var menu = List<Shown>()
  for branch in available {
    lead = @tell(branch.lead)
    rest = @tell(branch.menu_only)
    if (lead.fault else rest.fault) is some(fault) { return @fail_turn(fault, branch.row.line) }
    text = plain_paragraphs.join(lead.fragments + rest.fragments).join("")
    if text != "" { menu.push(Shown { branch, text, lead: lead.fragments }) }
  }

  if menu.is_empty() {
    fallback = available.first_where(branch => branch.is_fallback()) else return :fell_through
    @told += @tell(fallback.lead).fragments
    return @play_branch(fallback)
  }

  @end_turn(:menu(menu.map(shown => shown.text)))
  pick = @picks.pop() else return :stopped
  chosen = menu[pick % menu.size]
  @told = chosen.lead
  @play_branch(chosen.branch)
}

fn Model.play_branch(edit self, branch: Branch) -> Outcome {
  from branch

  @taken.add(branch.row.line)
  outcome = @play_row(branch.row)
  if outcome == :fell_through { @play_block(branch.body) } else { outcome }
}

data Telling { fragments: List<Fragment> = [], jump: Text? = none, fault: Fault? = none }

fn Model.tell(edit self, text: [Bit]) -> Telling {
  var fragments = List<Fragment>()
  for bit in text {
    part = @tell_bit(bit) catch fault { return Telling { fragments, fault } }
    fragments += part.fragments
    if part.jump is not none or part.fault is not none { return Telling { ..part, fragments } }
  }

  Telling { fragments }
}

fn Model.tell_bit(edit self, bit: Bit) -> Telling {
  match bit {
    :word(word) => Telling { fragments: [:words(word)] }
    :jump(target) => Telling { jump: target }
    :space => Telling { fragments: [:words(" ")] }
    :glue => Telling { fragments: [:glue] }
    :sum(formula) => Telling { fragments: [:number(@work_out(formula))] }
    :change(name, symbol, formula) => {
      amount = @work_out(formula)
      before = if symbol == "=" { 0 } else { @work_out([name]) }
      @variables[name] = limited(if symbol == "-=" { before - amount } else { before + amount })
      Telling {}
    }
    :conditional(question, yes, no) => @tell(if @answer(question) { yes } else { no })
    :phrase(id, style, alternatives) => {
      times = @tellings.get(id) else 0
      if times < alternatives.size {
        @tellings.increment(id)
        return @tell(alternatives[times])
      }

      match style {
        :stopping => @tell(alternatives[times - 1])
        :cycling => {
          @tellings[id] = 1
          @tell(alternatives[0])
        }
        :silent => Telling {}
      }
    }
  }
}

fn limited(number: Int) -> Int {
  if number.abs() > 1_000_000_000 { fail Fault.too_large }
  number
}

// Splits the formula at the operator that acts last.
fn Model.work_out(self, formula: [Text]) -> Int {
  if formula is [operand] {
    if operand.strip_prefix("-") is some(rest) { return -@work_out([rest]) }
    return operand.to_int() else @variables.get(operand) else @visits.get(operand) else 0
  }

  at = formula.find_last_where(part => part is "+" | "-") else (formula.size - 2)
  left = @work_out(formula[..at])
  right = @work_out(formula[at + 1..])
  limited(match formula[at] {
    "+" => left + right
    "-" => left - right
    "*" => left * right
    _ if right == 0 => fail Fault.zero_divisor
    else => left.abs() / right.abs() * left.sign() * right.sign()
  })
}

fn compares(left: Int, symbol: Str, right: Int) -> Bool {
  if symbol == "!=" { return left != right }
  symbol.has(if left < right { '<' } else if left > right { '>' } else { '=' })
}

fn Model.answer(self, question: Question) -> Bool {
  match question {
    :visited(name) => @visits.has(name)
    :compared(name, symbol, count) => compares(@visits.get(name) else 0, symbol, count)
    :nonzero(formula) => @work_out(formula) != 0
    :weighed(left, symbol, right) => compares(@work_out(left), symbol, @work_out(right))
    :negated(inner) => not @answer(inner)
    :both(first, second) => @answer(first) and @answer(second)
    :either(first, second) => @answer(first) or @answer(second)
  }
}

fn real_turn(reader: Player) -> Turn {
  ending: Ending = match reader.problem {
    some(problem) if problem.message.starts_with("broken jump") => :broken_jump(problem.line)
    some(problem) if problem.message.contains("million") => :too_long(problem.line)
    some(problem) if problem.message.contains("billion") => :too_large(problem.line)
    some(problem) if problem.message.contains("zero") => :zero_divisor(problem.line)
    some(_) => :endless
    none => if reader.menu.is_empty() { :finished } else { :menu(reader.menu_texts()) }
  }

  Turn { paragraphs: paragraphs.join(reader.told), ending }
}

fn real_turns(take reader: Player, picks: [Int]) -> List<Turn> {
  var turns = List<Turn>(), left = picks.reversed()
  loop {
    turns.push(real_turn(reader))
    if reader.menu.is_empty() { return turns }
    pick = left.pop() else return turns
    reader.choose(pick % reader.menu.size)
  }
}

// A generated story, and the picks to play it with.
pub data Trial {
  draft: Draft,
  parsed: Story,
  picks: List<Int>,
  few_lines: Int,  // A limit for a turn, so low that no endless loop is found before it.
}

pub fn Trial.new(seed: Int, subject: Subject = :visits) -> Trial {
  draft = author.draft(seed, subject)
  parsed = Story.parse(draft.source)
  expect (draft.source, parsed.mistakes) == (draft.source, [])

  var rng = random.new(u64(seed))
  picks = List<Int>.filled_by(30, _ => rng.below(6))
  Trial { draft, parsed, picks, few_lines: rng.between(1, 16) }
}

test "generated stories play as the model does" {
  set_time_limit(120s)
  var endings = List<Ending>(), long_loops = 0
  for seed in 0..2000 {
    Trial { draft, parsed, picks, .. } = Trial(seed)
    model = played(draft, picks)
    expect (draft.source, real_turns(Player(parsed), picks)) == (draft.source, model.turns)
    endings += model.turns.map(turn => turn.ending)
    long_loops += model.long_loops

    // A passage has been visited just if some of it has been played.
    for passage in draft.passages {
      expect model.visits.has(passage.name) == model.entered.has(passage.name)
    }

    // The check never says that nothing leads to a passage that was just played.
    for problem in checker.problems(parsed) {
      expect not model.entered.any(name => problem.message.ends_with("passage '{name}'"))
    }
  }

  // The stories have to stay varied, or they'd test little.
  expect endings.count(ending => ending is :menu(_)) > 10_000
  expect endings.count(ending => ending is :finished) > 100
  expect endings.count(ending => ending is :broken_jump(_)) > 100
  expect endings.count(ending => ending is :endless) > 100
  expect long_loops > 20
}

test "generated stories stop where the model does, when a turn may tell only a few lines" {
  set_time_limit(120s)
  var too_long = 0
  for seed in 0..2000 {
    Trial { draft, parsed, picks, few_lines } = Trial(seed)
    model = played(draft, picks, few_lines)
    expect (draft.source, real_turns(Player(parsed, few_lines), picks))
      == (draft.source, model.turns)
    too_long += model.turns.count(turn => turn.ending is :too_long(_))
  }

  // The stories have to stay varied, or they'd test little.
  expect 500 < too_long < 1500
}

test "generated stories with variables play as the model does" {
  set_time_limit(120s)
  subject = each(author.Subject.variables, :both)
  var endings = List<Ending>(), long_loops = 0
  for seed in 0..1000 {
    Trial { draft, parsed, picks, .. } = Trial(seed, subject)
    var model = played(draft, picks, 1000)
    real = real_turns(Player(parsed, 1000), picks)
    endings += model.turns.map(turn => turn.ending)
    long_loops += model.long_loops

    // The model doesn't know what steers a loop, so it runs some endless ones to the limit.
    edit last = model.turns[model.turns.size - 1]
    if last.ending is :too_long(_) and real.last()?.ending == :endless { last.ending = :endless }
    expect (draft.source, real) == (draft.source, model.turns)
  }

  // The stories have to stay varied, or they'd test little.
  expect endings.count(ending => ending is :menu(_)) > 3000
  expect endings.count(ending => ending is :too_large(_)) > 50
  expect endings.count(ending => ending is :zero_divisor(_)) > 50
  expect endings.count(ending => ending is :too_long(_)) > 50
  expect endings.count(ending => ending is :endless) > 20 or subject == :both
  expect long_loops > 20
}

test "silent cycles, and conditions that are never reached, change no game" {
  cycles = [2, 3, 5, 7, 11, 13, 17, 19, 23].map(size => "\{&{"|".repeat(size - 1)}}").join("")
  picks = List<Int>.filled_by(30, at => at)
  first_seed = 20 * each(0..10)
  for seed in first_seed..first_seed + 20 {
    var quiet = author.draft(seed).source
    for index in 0..4 {
      quiet = quiet.replace("== p{index}\n", "== p{index}\n// cycles\n")
    }

    parsed = Story.parse(quiet)
    questions = parsed.names.keys().map(name => "\{{name} > 999999999: -> END}").join("")
    busy = "{quiet.replace("// cycles", cycles)}\n== unreached\n{questions}"
    expect real_turns(Player(Story.parse(busy)), picks) == real_turns(Player(parsed), picks)
  }
}

// The turns of a game with these picks, unless the story has stopped by the last of them.
fn unfinished_turns(draft: Draft, picks: [Int]) -> List<Turn>? {
  turns = played(draft, picks, 200).turns
  if (try turns.last()).ending is :menu(_) { turns } else { none }
}

test "after any choices and undos, a game is where the model is after those that stand" {
  set_time_limit(120s)
  subject = each(author.Subject.all)
  var undos = 0, deep_undos = 0
  for seed in 0..200 {
    Trial { draft, parsed, .. } = Trial(seed, subject)
    var expected = unfinished_turns(draft, []) else continue
    var game = Game(parsed), standing = List<Int>(), rng = random.new(u64(seed))

    // The reader mostly goes on at first, and then mostly goes back.
    for step in 0..60 {
      if not standing.is_empty() and rng.below(60) < step {
        undos += 1
        if standing.size > 8 { deep_undos += 1 }
        _ = standing.pop()
        game.undo()
      } else {
        pick = rng.below(6)
        expected = unfinished_turns(draft, standing + [pick]) else continue
        standing.push(pick)
        game.choose(pick % game.player.menu.size)
      }

      expect (draft.source, real_turn(game.player)) == (draft.source, expected[standing.size])
      expect game.can_undo() == not standing.is_empty()
    }
  }

  // The games have to stay varied, or they'd test little.
  expect undos > 1000 and deep_undos > 200
}
