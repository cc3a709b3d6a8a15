// Keeps the stories in examples/, and what README.md shows of them, true.
import server/scenarios { CommandResult, read_file, run_command, write_file }
import ./main { with_tool }

const examples = embed "../examples/"
const readme: [u8] = embed "../README.md"

// The machine gets a copy of the folder, so that the README's commands run as they're written.
fn with_examples(scene: fn()) {
  with_tool(() => {
    for (name, contents) in examples { write_file("examples/{name}", contents) }
    scene()
  })
}

fn example(name: Str) -> Text {
  read_file("examples/{name}") else panic("there's no such example")
}

fn is_in_readme(text: Str) -> Bool { readme.utf8_lossy().replace("\n    ", "\n").contains(text) }

// Whether the README has this command, followed by just what it prints.
fn runs_as_shown(command: Str, input: Str = "", exit_code: u8 = 0) -> Bool {
  ran = run_command(command, input: input)
  session = "$ tmp/story {command}\n{ran.stdout.trim_end()}"
  block = session.lines().map(line => if line == "" { "\n" } else { "    {line}\n" }).join("")
  ran.exit_code == exit_code
    and ran.stderr == ""
    and readme.utf8_lossy().cut_text("{block}\n").1 is some(rest)
    and not rest.starts_with(" ")
}

test "the README's first story runs as it's shown" with scenarios {
  with_examples(() => {
    expect is_in_readme(example("bridge.story"))
    expect runs_as_shown("play examples/bridge.story", input: "2\n")
    expect runs_as_shown("replay examples/bridge.story examples/bridge.choices")
    expect runs_as_shown("check examples/bridge.story")

    write_file("examples/bridge.story", example("bridge.story").replace("-> town", "-> twon"))
    expect runs_as_shown("check examples/bridge.story", exit_code: 1)
  })
}

test "the shop in the README runs as it's shown" with scenarios {
  with_examples(() => {
    expect is_in_readme(example("shop.story")) and is_in_readme(example("shop.transcript"))
    expect run_command("check examples/shop.story").exit_code == 0
    expect run_command("play examples/shop.story", input: "1\n1\n1\n")
      == CommandResult { stdout: example("shop.transcript") }
  })
}

test "the example has no problems, and always gives its transcript" with scenarios {
  with_examples(() => {
    story = "examples/lighthouse.story"
    expected = CommandResult { stdout: example("lighthouse.transcript") }
    expect run_command("check {story}").exit_code == 0
    expect run_command("replay {story} examples/lighthouse.choices") == expected
    expect run_command("play {story}", input: "2\n1\n2\n1\n1\n1\n1\n1\n") == expected
  })
}
