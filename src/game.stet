// A game whose choices can be taken back. Nothing that a turn did is ever reversed. The same
// choices always play the same way, so an undo plays those that still stand again.
import ./player { Player }
import ./story { Story }

// The player as it was after the game's first `count` choices.
data Checkpoint { count: Size, player: Player }

pub type Game {
  story: read Story,
  pub readonly player: Player,
  choices: List<Size> = [],  // Each choice that still stands, as an index into its menu.

  // Oldest first. Only an undo makes these, so a game without one pays for no copies.
  checkpoints: List<Checkpoint> = [],
}
  // All of the player is as if only the choices that stand had ever been made.
  claim comes_from(@player, @story, @choices)
  claim every checkpoint in @checkpoints {
    checkpoint.count < @choices.size
      and comes_from(checkpoint.player, @story, @choices[..checkpoint.count])
  }
  claim every at, checkpoint in @checkpoints {
    every earlier in 0..at { @checkpoints[earlier].count < checkpoint.count }
  }

spec fn comes_from(reader: Player, story: Story, choices: [Size]) -> Bool {
  played(story, choices) is some(expected) and identical(reader, expected)
}

// The player after these choices, in a game with no undo, or none if they can't be played.
spec fn played(story: Story, choices: [Size]) -> Player? {
  last = choices.last() else return at_start(story)
  after_choice(try played(story, choices[..choices.size - 1]), last)
}

// These two are optional because a proof reads a call that doesn't return as none.
fn at_start(story: Story) -> Player? { Player(story) }

fn after_choice(take reader: Player, index: Size) -> Player? {
  reader.choose(index)
  reader
}

// Plays up to the first menu.
pub fn Game.new(story: Story) -> Game uses nothing {
  claim identical(result.story, story) and result.choices.is_empty()

  Game { story, player: Player(story) }
}

// Takes the choice at this index of the menu, and plays up to the next menu.
pub fn Game.choose(edit self, index: Size) uses nothing {
  require index < @player.menu.size
  claim @choices == old @choices + [index]

  @player.choose(index)
  @choices.push(index)
}

pub fn Game.can_undo(self) -> Bool { not @choices.is_empty() }

// Goes back to the turn before the latest choice that still stands.
pub fn Game.undo(edit self) uses nothing {
  require @can_undo()
  claim @choices == (old @choices)[..(old @choices).size - 1]

  _ = @choices.pop()
  standing = @choices.size
  start = @checkpoints.pop() else Checkpoint { count: 0, player: Player(@story) }
  @checkpoints.retain(checkpoint => is_worth_keeping(checkpoint.count, standing))

  @player = take start.player
  for count in start.count..standing {
    invariant comes_from(@player, @story, @choices[..count])

    // The checkpoints stay in order, so the next undo can't leave one of an undone choice behind.
    invariant every checkpoint in @checkpoints { checkpoint.count < count }

    // The proof is found without this, but only by a long search.
    invariant every at, checkpoint in @checkpoints {
      every earlier in 0..at { @checkpoints[earlier].count < checkpoint.count }
    }

    if is_worth_keeping(count, standing) {
      @checkpoints.push(Checkpoint { count, player: @player })
    }

    @player.choose(@choices[count])
  }
}

// A choice that's undone leaves no trace in the text, the menu or anything that steers the story.
pub fn undo_leaves_no_trace(take game: Game, index: Size) -> ProofOnly<Bool> {
  require index < game.player.menu.size
  claim result

  spec before = game.player
  game.choose(index)
  game.undo()
  proof_only(identical(game.player, before))
}

// Checkpoints thin out into the past: of the odd multiples of each power of two, only the latest is
// kept. So n choices need about log n of them, and undoing them all plays about n log n turns.
fn is_worth_keeping(count: Size, standing: Size) -> Bool {
  count > 0 and standing - count <= (2 << count.trailing_zeros())
}

test "checkpoints are few, and closest together at the latest choices" {
  parsed = Story.parse("- (top)\n+ Again -> top")
  var game = Game(parsed)
  for _ in 0..100 {
    game.choose(0)
    game.choose(0)
    game.undo()
  }

  expect game.checkpoints.map(checkpoint => checkpoint.count) == [64, 80, 88, 92, 96, 98, 99]
}
