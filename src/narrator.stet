// Turns a line's text into fragments, going by what has happened so far.
import ./paragraphs { Fragment }
import ./prose { Piece }

pub type Narrator { pub readonly visits: Map<Text, Int> = Map() }

pub fn Narrator.new() -> Narrator { Narrator {} }

pub fn Narrator.count_visit(edit self, name: Str) { @visits.increment(name) }

// Stops at the first jump that it reaches, and returns its target.
pub fn Narrator.tell(self, pieces: [Piece], edit told: List<Fragment>) -> Text? {
  for piece in pieces {
    match piece {
      :words(text) => told.push(:words(text))
      :glue => told.push(:glue)
      :jump(target) => return target
      :conditional(condition, alternatives) => {
        chosen = alternatives[if condition.holds(@visits) { 0 } else { 1 }]
        if @tell(chosen, edit told) is some(target) { return target }
      }
    }
  }

  none
}
