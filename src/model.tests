// Compares the player with a slow model on generated stories. The model treats a story as nested
// blocks that it never parses, so it shares nothing with the real code but the rules.
import random { Rng }
import ./checker
import ./paragraphs
import ./player { Player }
import ./story { Story }

const passage_count = 4

// Every line has a word that no other line has.
type Step =
  | say(word: Text)
  | vary(word: Text)
  | jump(passage: Int)
  | menu(List<Branch>, rejoin_word: Text?)

data Branch { word: Text, is_once_only: Bool, needs_passage: Int?, body: List<Step> }

data Author { rng: Rng, words_used: Int = 0, source: Text = "" }

fn Author.new_word(edit self) -> Text {
  @words_used += 1
  "w{@words_used}"
}

// Writes a random block to `source`, and returns it. Only its last menu may lack a rejoining point.
fn Author.write_block(edit self, depth: Int) -> List<Step> {
  var steps = List<Step>()
  for left in reverse 0..@rng.below(4) {
    word = @new_word()
    match @rng.below(if depth <= 3 { 7 } else { 3 }) {
      0 => {
        @source += "{word}\n"
        steps.push(:say(word))
      }
      1 => {
        @source += "\{{word}new|{word}old}\n"
        steps.push(:vary(word))
      }
      2 => {
        passage = @rng.below(passage_count)
        @source += "-> p{passage}\n"
        steps.push(:jump(passage))
      }
      else => {
        branches = List.filled_by(1 + @rng.below(3), _ => @write_branch(depth))
        rejoins = left > 0 or @rng.below(2) == 0
        if rejoins { @source += "{"- ".repeat(depth)}{word}\n" }
        steps.push(:menu(branches, if rejoins { word } else { none }))
      }
    }
  }

  steps
}

fn Author.write_branch(edit self, depth: Int) -> Branch {
  word = @new_word()
  is_once_only = @rng.below(3) > 0
  needs_passage: Int? = if @rng.below(4) == 0 { @rng.below(passage_count) } else { none }
  @source += (if is_once_only { "* " } else { "+ " }).repeat(depth)
  if needs_passage is some(passage) { @source += "\{p{passage}} " }
  @source += "{word}\n"
  Branch { word, is_once_only, needs_passage, body: @write_block(depth + 1) }
}

type Outcome = fell_through | jumped(passage: Int) | stopped

// The log has each word that's told, and each menu. It's the model's only memory.
data Model { picks: List<Int>, log: List<Text> = [], jumps_since_menu: Int = 0 }

fn Model.play_block(edit self, steps: [Step]) -> Outcome {
  for step in steps {
    match step {
      :say(word) => @log.push(word)
      :vary(word) => @log.push(if @log.has("{word}new") { "{word}old" } else { "{word}new" })
      :jump(passage) => return :jumped(passage)
      :menu(branches, rejoin_word) => {
        outcome = @play_menu(branches)
        if outcome != :fell_through { return outcome }
        if rejoin_word is some(word) { @log.push(word) }
      }
    }
  }

  :fell_through
}

fn Model.play_menu(edit self, branches: [Branch]) -> Outcome {
  offered = branches
    .filter(branch => not (branch.is_once_only and @log.has(branch.word)))
    .filter(branch => not (branch.needs_passage is some(passage) and not @log.has("p{passage}")))
  if offered.is_empty() { return :fell_through }

  @log.push("[{offered.map(branch => branch.word).join(",")}]")
  @jumps_since_menu = 0
  pick = @picks.pop() else return :stopped
  taken = offered[pick % offered.size]
  @log.push(taken.word)
  @play_block(taken.body)
}

fn model_log(passages: [List<Step>], picks: [Int]) -> List<Text> {
  var model = Model { picks: picks.reversed() }, outcome = Outcome.jumped(0)
  while outcome is :jumped(passage) {
    model.log.push("p{passage}")
    model.jumps_since_menu += 1
    if model.jumps_since_menu > 100 {
      turn_start = (model.log.find_last_where(entry => entry.starts_with("[")) else -1) + 1
      return model.log[..turn_start] + ["endless"]
    }

    outcome = model.play_block(passages[passage])
  }

  model.log
}

fn real_log(parsed: Story, picks: [Int]) -> List<Text> {
  var reader = Player(parsed), log = List<Text>(), left = picks.reversed()
  loop {
    for text in paragraphs.join(reader.told) {
      for word in text.split(' ') { log.push(word) }
    }

    if reader.problem is not none { log.push("endless") }
    if reader.menu.is_empty() { return log }

    log.push("[{reader.menu_texts().join(",")}]")
    pick = left.pop() else return log
    reader.choose(pick % reader.menu.size)
  }
}

test "generated stories play as the model does" {
  for seed in 0..2000 {
    var author = Author { rng: random.new(seed) }
    passages = List.filled_by(passage_count, passage => {
      author.source += "== p{passage}\np{passage}\n"
      author.write_block(1)
    })

    picks = List<Int>.filled_by(30, _ => author.rng.below(6))

    parsed = Story.parse(author.source)
    log = real_log(parsed, picks)
    expect (author.source, log) == (author.source, model_log(passages, picks))

    // The check never says that nothing leads to a passage that was just played.
    for problem in checker.problems(parsed) {
      expect problem.message.starts_with("nothing leads to")
      expect not log.any(word => problem.message.ends_with("'{word}'"))
    }
  }
}
