// Plays generated stories through the real command, and compares its transcripts with the model's.
import server/scenarios { read_file, run_command, write_file }
import ./main { with_tool, write_story }
import ./model { Trial }

// A game of a generated story, as the model plays it. The transcript isn't wrapped.
data ModelGame {
  source: Text,
  transcript: Text = "",
  turns: List<Text> = [],  // The text and menu of each turn that has a menu.
  numbers: List<Text> = [],
  saved: List<Text> = [],
}

fn generated_game(seed: Int) -> ModelGame {
  Trial { draft, picks: all_picks, .. } = Trial(seed)
  picks = all_picks[..12]
  var game = ModelGame { source: draft.source }
  for at, turn in model.played(draft, picks).turns {
    start = game.transcript.size
    for paragraph in turn.paragraphs { game.transcript += "{paragraph}\n\n" }
    :menu(texts) = turn.ending else break
    for index, text in texts { game.transcript += "  {index + 1}. {text}\n" }
    game.transcript += "\n"
    game.turns.push(game.transcript[start..])

    number = ((picks.get(at) else break) % texts.size) + 1
    game.transcript += "> {number}\n\n"
    game.numbers.push("{number}\n")
    game.saved.push("{number}. {texts[number - 1]}\n")
  }

  game
}

test "a generated game has one transcript, whether it's typed, replayed or resumed" with scenarios {
  set_time_limit(120s)
  first_seed = 20 * each(0..10)
  with_tool(() => {
    for seed in first_seed..first_seed + 20 {
      game = generated_game(seed)
      write_story(game.source.lines())
      write_file("list", game.numbers.join(""))
      expect run_command("replay s.story list --width 0").stdout == game.transcript

      width = "--width {seed % 40}"
      replayed = run_command("replay s.story list {width}")
      typed = run_command("play s.story {width}", input: game.numbers.join(""))
      expect typed.stdout == replayed.stdout and typed.exit_code == replayed.exit_code
      expect typed.stderr
        == replayed.stderr.trim_prefix("story: the choices ran out before the end\n")
      expect run_command("play s.story {width}", input: game.saved.join("")) == typed

      // The reader quits after every few choices, and later goes on from her save.
      write_file("game", "")
      var made = 0
      for sitting in game.numbers.chunks(1 + seed % 5) {
        resumed = run_command("play s.story --save game {width}", input: sitting.join("") + "q\n")
        made += sitting.size
        expect typed.stdout.starts_with(resumed.stdout)
        expect made < game.numbers.size or resumed == typed
        expect read_file("game") == game.saved[..made].join("")
      }

      expect run_command("play s.story --save game {width}") == typed
      expect run_command("replay s.story game {width}") == replayed
    }
  })
}

test "a generated game's undos print its turns again, and leave no trace in a replay"
    with scenarios {
  set_time_limit(120s)
  first_seed = 20 * each(0..5)
  with_tool(() => {
    for seed in first_seed..first_seed + 20 {
      game = generated_game(seed)
      if game.numbers.is_empty() { continue }
      write_story(game.source.lines())

      // The last choice may end the story, so she goes back from the one before, and starts again.
      made = game.saved[..game.saved.size - 1]
      write_file("game", made.join(""))
      var expected = run_command("replay s.story game --width 0").stdout
      for turn in reverse game.turns[..made.size] { expected += "> undo\n\n{turn}" }
      expected += game.transcript.trim_prefix(game.turns[0])

      input = "u\n".repeat(made.size) + game.numbers.join("")
      expect run_command("play s.story --save game --width 0", input: input).stdout == expected
      expect run_command("replay s.story game --width 0").stdout == game.transcript
      expect read_file("game") == (made.map(line => "// undone: {line}") + game.saved).join("")
    }
  })
}
