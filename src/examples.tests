// Keeps the stories in examples/, and what README.md shows of them, true.
import server/scenarios { CommandResult, run_command, write_file }
import ./main { with_tool, write_story }

const example_story: [u8] = embed "../examples/lighthouse.story"
const example_choices: [u8] = embed "../examples/lighthouse.choices"
const example_transcript: [u8] = embed "../examples/lighthouse.transcript"

test "the example has no problems, and always gives its transcript" with scenarios {
  with_tool(() => {
    write_story(example_story.utf8_lossy().lines())
    write_file("list", example_choices)
    expected = CommandResult { stdout: example_transcript.utf8_lossy() }
    expect run_command("check s.story").exit_code == 0
    expect run_command("replay s.story list") == expected
    expect run_command("play s.story", input: "2\n1\n2\n1\n1\n1\n1\n1\n") == expected
  })
}

const readme: [u8] = embed "../README.md"
const shop_story: [u8] = embed "../examples/shop.story"
const shop_transcript: [u8] = embed "../examples/shop.transcript"

test "the shop in the README runs as it's shown" with scenarios {
  shown = readme.utf8_lossy().replace("\n    ", "\n")
  expect shown.contains(shop_story.utf8_lossy()) and shown.contains(shop_transcript.utf8_lossy())
  with_tool(() => {
    write_story(shop_story.utf8_lossy().lines())
    expect run_command("check s.story").exit_code == 0
    expect run_command("play s.story", input: "1\n1\n1\n")
      == CommandResult { stdout: shop_transcript.utf8_lossy() }
  })
}
