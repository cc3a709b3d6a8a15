// A game whose choices can be taken back. Nothing that a turn did is ever reversed. The same
// choices always play the same way, so an undo plays those that still stand again.
import ./player { Player }
import ./story { Story }

// The player as it was after the game's first `count` choices.
data Checkpoint { count: Size, player: Player }

pub type Game {
  story: read Story,
  pub readonly player: Player,
  choices: List<Size> = [],  // Each choice that still stands, as an index into its menu.

  // Oldest first. Only an undo makes these, so a game without one pays for no copies.
  checkpoints: List<Checkpoint> = [],
}

// Plays up to the first menu.
pub fn Game.new(story: Story) -> Game uses nothing { Game { story, player: Player(story) } }

// Takes the choice at this index of the menu, and plays up to the next menu.
pub fn Game.choose(edit self, index: Size) uses nothing {
  require index < @player.menu.size

  @player.choose(index)
  @choices.push(index)
}

pub fn Game.can_undo(self) -> Bool { not @choices.is_empty() }

// Goes back to the turn before the latest choice that still stands.
pub fn Game.undo(edit self) uses nothing {
  require @can_undo()

  _ = @choices.pop()
  standing = @choices.size
  start = @checkpoints.pop() else Checkpoint { count: 0, player: Player(@story) }
  @checkpoints.retain(checkpoint => is_worth_keeping(checkpoint.count, standing))

  @player = take start.player
  for count in start.count..standing {
    if is_worth_keeping(count, standing) {
      @checkpoints.push(Checkpoint { count, player: @player })
    }

    @player.choose(@choices[count])
  }
}

// Checkpoints thin out into the past: of the odd multiples of each power of two, only the latest is
// kept. So n choices need about log n of them, and undoing them all plays about n log n turns.
fn is_worth_keeping(count: Size, standing: Size) -> Bool {
  count > 0 and standing - count <= (2 << count.trailing_zeros())
}

test "checkpoints are few, and closest together at the latest choices" {
  parsed = Story.parse("- (top)\n+ Again -> top")
  var game = Game(parsed)
  for _ in 0..100 {
    game.choose(0)
    game.choose(0)
    game.undo()
  }

  expect game.checkpoints.map(checkpoint => checkpoint.count) == [64, 80, 88, 92, 96, 98, 99]
}
