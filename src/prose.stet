// The text of a line once it's parsed, and what can be known about it without telling it.
import ./changes { Change }
import ./characters { is_all_blank }
import ./conditions { Condition }
import ./sums { Sum }

pub type Piece =
  | words(Text)
  | glue
  | jump(target: Text)
  | sum(Box<Sum>)  // The Boxes keep the other pieces small.
  | change(Box<Change>)
  | conditional(Condition, Alternatives)  // The first is for when it holds, and the second if not.
  | phrase(Phrase, Alternatives)

pub type Alternatives = List<List<Piece>>

// A phrase that varies. Its offset tells it from the others on its line.
pub data Phrase { order: Order, offset: Size }

// After its last alternative, a sequence repeats that one, a cycle starts over, and a phrase that's
// told once says nothing.
pub type Order = sequence | cycle | once

// Returns the text that a piece may choose from.
pub fn Piece.alternatives(self) -> [List<Piece>] {
  match self {
    :words(_) | :glue | :jump(_) | :sum(_) | :change(_) => []
    :conditional(_, alternatives) | :phrase(_, alternatives) => alternatives
  }
}

// Returns every piece in the order that it's written, however deeply it's nested.
pub fn flatten(pieces: [Piece]) -> List<read Piece> { pieces.flat_map(piece => piece.flatten()) }

pub fn Piece.flatten(self) -> List<read Piece> {
  var all: List<read Piece> = [self]
  for inner in @alternatives() { all.append(flatten(inner)) }
  all
}

// Whether a jump to this name is written anywhere in the text.
pub spec fn has_jump(pieces: [Piece], target: Str) -> Bool {
  any piece in pieces {
    match piece {
      :words(_) | :glue | :sum(_) | :change(_) => false
      :jump(name) => name == target
      :conditional(_, alternatives) | :phrase(_, alternatives) => any inner in alternatives {
        has_jump(inner, target)
      }
    }
  }
}

// Returns the target of every jump, however deeply it's nested.
pub fn jumps(pieces: [Piece]) -> List<Text> {
  claim every target: Text { result.has(target) == has_jump(pieces, target) }

  var targets = List<Text>()
  for piece in pieces {
    if piece is :jump(target) { targets.push(target) }
    for inner in piece.alternatives() { targets.append(jumps(inner)) }
  }

  targets
}

// Like `jumps`, but leaves out those that an earlier jump always gets ahead of.
pub fn reachable_jumps(pieces: [Piece]) -> List<Text> {
  claim every target in result { has_jump(pieces, target) }

  var targets = List<Text>()
  for piece in pieces {
    if piece is :jump(target) { targets.push(target) }
    for inner in piece.alternatives() { targets.append(reachable_jumps(inner)) }
    if piece.always_jumps() { break }
  }

  targets
}

// Whether the text ends in a jump, whichever alternatives are told.
pub fn always_jumps(pieces: [Piece]) -> Bool { pieces.any(piece => piece.always_jumps()) }

fn Piece.always_jumps(self) -> Bool {
  match self {
    :jump(_) => true
    :words(_) | :glue | :sum(_) | :change(_) => false
    :phrase(phrase, _) if phrase.order == :once => false
    :conditional(_, alternatives) | :phrase(_, alternatives) =>
      alternatives.all(inner => always_jumps(inner))
  }
}

// Whether a change to this variable is written anywhere in the text.
pub spec fn has_change_to(pieces: [Piece], name: Str) -> Bool {
  any piece in pieces {
    match piece {
      :words(_) | :glue | :jump(_) | :sum(_) => false
      :change(change) => change.name == name
      :conditional(_, alternatives) | :phrase(_, alternatives) => any inner in alternatives {
        has_change_to(inner, name)
      }
    }
  }
}

pub spec fn changes_nothing(pieces: [Piece]) -> Bool {
  every name: Text { not has_change_to(pieces, name) }
}

pub fn has_any_change(pieces: [Piece]) -> Bool {
  claim result or changes_nothing(pieces)

  pieces.any(
    piece => piece is :change(_) or piece.alternatives().any(inner => has_any_change(inner))
  )
}

// Whether the text has words outside any braces, and no jump to cut it short. A choice is only
// proved to be offered if it has such words, though `always_has_words` looks inside braces too.
pub spec fn tells_unbraced_words(pieces: [Piece]) -> Bool {
  (any piece in pieces { piece is :words(text) and not is_all_blank(text) })
    and every target: Text { not has_jump(pieces, target) }
}

// Whether the text has words to show, whichever alternatives are told.
pub fn always_has_words(pieces: [Piece]) -> Bool {
  pieces.any(piece => match piece {
    :words(text) => not is_all_blank(text)
    :sum(_) => true
    :jump(_) | :glue | :change(_) => false
    :phrase(phrase, _) if phrase.order == :once => false
    :conditional(_, alternatives) | :phrase(_, alternatives) =>
      alternatives.all(inner => always_has_words(inner))
  })
}

// Whether some of its alternatives would give the text words to show.
pub fn may_have_words(pieces: [Piece]) -> Bool {
  pieces.any(piece => match piece {
    :words(text) => not is_all_blank(text)
    :sum(_) => true
    else => piece.alternatives().any(inner => may_have_words(inner))
  })
}
