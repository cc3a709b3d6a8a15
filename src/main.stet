// The `story` command: its options, its three jobs and its exit codes. It asks the reader through
// console.stet, and saves her choices through save_file.stet.
import cli
import io
import ./checker
import ./choice_list
import ./console
import ./game { Game }
import ./save_file { SaveFile }
import ./story { Problem, Story }
import ./transcript { Width }

const default_width = 72

// A save is the only file that's ever written, and `resume` is the only way to open one.
claim never uses files except [files.read, SaveFile.insert]
claim never uses SaveFile.open except [resume]

// Plays a branching story that's written in a text file.
type Command =
  | play(story: cli.File, Play)                         // play a story, asking for each choice
  | replay(story: cli.File, choices: cli.File, Replay)  // follow a saved list of choices
  | check(story: cli.File)                              // list broken jumps and unreached passages

data Play {
  save: cli.File?,               // resume from this list of choices, and add each new choice to it
  width: Width = default_width,  // wrap at N columns, or 0 not to wrap
}

data Replay {
  width: Width = default_width,  // wrap at N columns, or 0 not to wrap
}

Command is cli.Cli
Play is cli.Cli
Replay is cli.Cli

// Why a command can't go on, ready to print.
data Refusal { exit_code: u8, report: Text }

// Refuses a story or a list of choices that has lines to mend.
fn Refusal.new(file: cli.File, problems: [Problem]) -> Refusal {
  Refusal { exit_code: 1, report: describe(file, problems) }
}

fn describe(file: cli.File, problems: [Problem]) -> Text {
  problems.map(problem => "{file.text()}:{problem.line}: {problem.message}").join("\n")
}

fn read_playable(file: cli.File) -> Story {
  parsed = Story.parse(io.read_text(file.path()))
  if not parsed.mistakes.is_empty() { fail Refusal(file, parsed.mistakes) }
  parsed
}

// Prints the transcript as far as the list fits the story, and fails if some of it doesn't.
fn follow(edit game: Game, list_file: cli.File, list: Str, width: Width) {
  var text = ""
  transcript.replay(edit game, choice_list.parse(list), width, edit text) catch problem {
    console.print(text)
    fail Refusal(list_file, [problem])
  }

  console.print(text)
}

fn resume(edit game: Game, story_file: cli.File, list_file: cli.File, width: Width) -> SaveFile {
  // Choices are never saved in the story's own file.
  claim before SaveFile.open(path) {
    any io.is_same_file(first, second) returned false {
      first == story_file.path() and second == path
    }
  }

  if io.is_same_file(story_file.path(), list_file.path()) {
    fail Refusal { exit_code: 2, report: "story: choices can't be saved in the story's own file" }
  }

  save = SaveFile.open(list_file.path())
  follow(edit game, list_file, save.contents, width)
  save
}

// Fails if the latest turn was stopped by an error.
fn fail_on_problem(game: Game, story_file: cli.File) {
  if game.player.problem is some(problem) { fail Refusal(story_file, [problem]) }
}

fn play(story_file: cli.File, options: Play) {
  parsed = read_playable(story_file)
  var game = Game(parsed)
  var save: SaveFile? = none
  match options.save {
    some(list_file) => save = resume(edit game, story_file, list_file, options.width)
    none => console.print(transcript.turn(game.player, options.width))
  }

  var input = io.stdin()
  while not game.player.menu.is_empty() {
    match console.ask(edit input, game.player.menu_texts(), game.can_undo()) {
      :choose(index) => {
        if edit save is some(file) { file.add(index, game.player.menu[index].text) }
        game.choose(index)
      }
      :undo => {
        if edit save is some(file) { file.undo() }
        game.undo()
      }
      :quit => return
    }

    console.print(transcript.turn(game.player, options.width))
  }

  fail_on_problem(game, story_file)
}

fn replay(story_file: cli.File, list_file: cli.File, options: Replay) {
  parsed = read_playable(story_file)
  var game = Game(parsed)
  follow(edit game, list_file, io.read_text(list_file.path()), options.width)
  fail_on_problem(game, story_file)

  if not game.player.menu.is_empty() { io.print_error("story: the choices ran out before the end") }
}

// The problems are this command's output, so they go to standard output.
fn check(story_file: cli.File) -> u8 {
  problems = checker.problems(Story.parse(io.read_text(story_file.path())))
  if problems.is_empty() {
    console.print("No problems found.\n")
    return 0
  }

  console.print("{describe(story_file, problems)}\n")
  1
}

fn run(command: Command) -> u8 {
  match command {
    :play(story_file, options) => play(story_file, options)
    :replay(story_file, list_file, options) => replay(story_file, list_file, options)
    :check(story_file) => return check(story_file)
  }

  0
}

fn main() -> u8 {
  command = cli.read<Command>("story") catch e { return cli.report(e) }
  run(command) catch failure {
    match failure {
      Refusal(refusal) => {
        io.print_error(refusal.report)
        refusal.exit_code
      }
      io.Error(e) => io.report(2, "story: {e}")
    }
  }
}
