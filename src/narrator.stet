// Turns a line's text into fragments, going by what has happened so far.
import ./paragraphs { Fragment }
import ./prose { Order, Piece }
import ./sums { Values }
import ./variables { Number }

pub type Narrator {
  pub readonly values: Values,
  // Each phrase's next alternative, by line and offset.
  pub readonly positions: Map<(Size, Size), Size> = Map(),
}

pub fn Narrator.new(starting_values: Map<Text, Number>) -> Narrator {
  Narrator { values: Values { variables: starting_values } }
}

pub fn Narrator.count_visit(edit self, name: Str) { @values.visits.increment(name) }

// Stops at the first jump that it reaches, and returns its target.
pub fn Narrator.tell(edit self, line: Size, pieces: [Piece], edit told: List<Fragment>) -> Text? {
  from pieces

  claim if succeeds and result is some(target) { prose.has_jump(pieces, target) }
  claim identical(@values.visits, old @values.visits)

  // A variable only changes if the text has a change to it.
  claim every name: Text {
    prose.has_change_to(pieces, name)
      or @values.variables.get(name) == (old @values).variables.get(name)
  }

  claim if prose.changes_nothing(pieces) { identical(@values, old @values) }

  // It adds the text's own words, and never breaks a paragraph.
  claim every fragment in old told { told.has(fragment) }
  claim if succeeds and result is none {
    every piece in pieces {
      if piece is :words(text) { told.has(:words(text)) }
    }
  }

  claim told.has(:paragraph_break) == (old told).has(:paragraph_break)

  for piece in pieces {
    match piece {
      :words(text) => told.push(:words(text))
      :glue => told.push(:glue)
      :jump(target) => return target
      :sum(sum) => told.push(:number(sum.value(@values)))
      :change(change) => change.make(edit @values)
      :conditional(condition, alternatives) => {
        chosen = alternatives[if condition.holds(@values) { 0 } else { 1 }]
        if @tell(line, chosen, edit told) is some(target) { return target }
      }
      :phrase(phrase, alternatives) => {
        position = @positions.get((line, phrase.offset)) else 0
        @positions[(line, phrase.offset)] = next_position(phrase.order, position, alternatives.size)
        if position == alternatives.size { continue }
        if @tell(line, alternatives[position], edit told) is some(target) { return target }
      }
    }
  }

  none
}

// Only a phrase that's told once gets past its last alternative.
fn next_position(order: Order, position: Size, count: Size) -> Size {
  match order {
    :sequence => min(position + 1, count - 1)
    :cycle => (position + 1) % count
    :once => min(position + 1, count)
  }
}
