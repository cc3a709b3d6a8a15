// A game whose choices can be taken back. Nothing that a turn did is ever reversed. The same
// choices always play the same way, so an undo plays those that still stand again.
import ./player { Player }
import ./story { Story }

pub type Game {
  story: read Story,
  pub readonly player: Player,
  choices: List<Size> = [],  // Each choice that still stands, as an index into its menu.
}

// Plays up to the first menu.
pub fn Game.new(story: Story) -> Game uses nothing { Game { story, player: Player(story) } }

// Takes the choice at this index of the menu, and plays up to the next menu.
pub fn Game.choose(edit self, index: Size) uses nothing {
  require index < @player.menu.size

  @player.choose(index)
  @choices.push(index)
}

pub fn Game.can_undo(self) -> Bool { not @choices.is_empty() }

// Goes back to the turn before the latest choice that still stands.
pub fn Game.undo(edit self) uses nothing {
  require @can_undo()

  _ = @choices.pop()
  @player = Player(@story)
  for index in @choices { @player.choose(index) }
}
