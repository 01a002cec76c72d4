// Writes a formula as source code that means the same.
//
// The code is first laid out as a list of pieces. The spec functions read such a list back as a
// compiler would, where `!` binds more tightly than `&&`, and `&&` more tightly than `||`.
import ./logic { Formula, Term, can_replace, effects, holds }
import ./tokens { Source, Span }

// How tightly an operand's own code holds together.
pub type Binding =
  | tight       // `a.b(c)` can stand anywhere.
  | comparison  // `a == b` can't follow `!`.
  | loose       // `a = b` has to be alone in its parentheses.

// The code of a term, whose id is its index in a list of these.
pub data Operand { span: Span, binding: Binding }

type Piece = constant(Bool) | operand(Term) | bang | ampersands | bars | open | close

// What's been read inside one pair of parentheses: `alternatives || chain && …`.
spec data Group { alternatives: Formula, chain: Formula, is_negating: Bool }

spec data Reading { outer: List<Group>, group: Group, last: Piece, is_valid: Bool }

spec fn empty_group() -> Group {
  Group { alternatives: :constant(false), chain: :constant(true), is_negating: false }
}

spec fn Group.formula(self) -> Formula { :either(@alternatives, @chain) }

spec fn Group.signed(self, factor: Formula) -> Formula {
  if @is_negating { :negation(factor) } else { factor }
}

spec fn Group.and_then(self, factor: Formula) -> Group {
  Group { alternatives: @alternatives, chain: :both(@chain, @signed(factor)), is_negating: false }
}

spec fn ends_value(piece: Piece) -> Bool { piece is :constant(_) | :operand(_) | :close }

spec fn is_bound(piece: Piece, binding: Binding, operands: [Operand]) -> Bool {
  piece is :operand(term) and operands.get(term.id) is some(operand) and operand.binding == binding
}

spec fn can_follow(last: Piece, next: Piece, operands: [Operand]) -> Bool {
  match next {
    :ampersands | :bars => ends_value(last) and not is_bound(last, :loose, operands)
    :close => ends_value(last)
    :constant(_) | :bang | :open => not ends_value(last)
    :operand(_) => last is :open
      or (last is :ampersands | :bars and is_bound(next, :comparison, operands))
      or (not ends_value(last) and is_bound(next, :tight, operands))
  }
}

spec fn Reading.after(self, piece: Piece, operands: [Operand]) -> Reading {
  next = Reading { ..self, last: piece, is_valid: @is_valid and can_follow(@last, piece, operands) }
  match piece {
    :constant(value) => Reading { ..next, group: @group.and_then(:constant(value)) }
    :operand(term) => Reading { ..next, group: @group.and_then(:term(term)) }
    :bang => Reading { ..next, group: Group { ..@group, is_negating: not @group.is_negating } }
    :ampersands => next
    :bars => Reading { ..next, group: Group { ..empty_group(), alternatives: @group.formula() } }
    :open => Reading { ..next, outer: @outer + [@group], group: empty_group() }
    :close => {
      enclosing = @outer.last() else return Reading { ..next, is_valid: false }
      Reading {
        ..next,
        outer: @outer[..@outer.size - 1],
        group: enclosing.and_then(@group.formula()),
      }
    }
  }
}

spec fn reading_of(pieces: [Piece], operands: [Operand]) -> Reading {
  last = pieces.last()
    else return Reading { outer: [], group: empty_group(), last: :open, is_valid: true }
  reading_of(pieces[..pieces.size - 1], operands).after(last, operands)
}

// The formula that the pieces stand for, or none if they aren't a whole, unambiguous condition.
spec fn meaning(pieces: [Piece], operands: [Operand]) -> Formula? {
  reading = reading_of(pieces, operands)
  if reading.is_valid and reading.outer.is_empty() and ends_value(reading.last) {
    reading.group.formula()
  } else {
    none
  }
}

type Parent = nothing | negation | both | either

spec fn is_same(first: Formula, second: Formula) -> Bool {
  every world: Set<Int> {
    holds(first, world) == holds(second, world) and effects(first, world) == effects(second, world)
  }
}

// Says whether an operand of this parent comes next.
spec fn Reading.awaits(self, parent: Parent) -> Bool {
  @is_valid and not ends_value(@last) and match parent {
    :negation => true
    :both => @last is not :bang and not @group.is_negating
    :nothing | :either =>
      @last is not :bang and not @group.is_negating and @group.chain is :constant(true)
  }
}

// Says whether the formula has been read as that operand, and nothing else has been.
spec fn Reading.has_added(self, before: Reading, formula: Formula, parent: Parent) -> Bool {
  @is_valid
    and ends_value(@last)
    and @outer == before.outer
    and not @group.is_negating
    and match parent {
      :negation | :both => @group.alternatives == before.group.alternatives
        and is_same(@group.chain, before.group.and_then(formula).chain)
      :nothing | :either => is_same(@group.formula(), :either(before.group.alternatives, formula))
    }
}

// Says whether the formula needs no parentheses. For clarity, `&&` gets them inside `||` too.
fn stands_bare(formula: Formula, parent: Parent, operands: [Operand]) -> Bool {
  match formula {
    :constant(_) | :constant_with_call(_) | :negation(_) => true
    :term(term) => match operands.get(term.id)?.binding {
      some(:tight) => true
      some(:comparison) => parent is not :negation
      some(:loose) | none => false
    }
    :both(_, _) => parent is :nothing | :both
    :either(_, _) => parent is :nothing | :either
  }
}

fn lay_out_bare(formula: Formula, parent: Parent, operands: [Operand], edit pieces: List<Piece>) {
  proved require reading_of(pieces, operands).awaits(parent)
  proved require (reading_of(pieces, operands).last is :open and parent is :nothing)
    or stands_bare(formula, parent, operands)
  claim reading_of(pieces, operands).has_added(reading_of(old pieces, operands), formula, parent)
  claim if stands_bare(formula, parent, operands) {
    not is_bound(reading_of(pieces, operands).last, :loose, operands)
  }

  match formula {
    :constant(value) | :constant_with_call(value) => pieces.push(:constant(value))
    :term(term) => pieces.push(:operand(term))
    :negation(inner) => {
      pieces.push(:bang)
      lay_out_under(inner, :negation, operands, edit pieces)
    }
    :both(left, right) => {
      lay_out_under(left, :both, operands, edit pieces)
      pieces.push(:ampersands)
      lay_out_under(right, :both, operands, edit pieces)
    }
    :either(left, right) => {
      lay_out_under(left, :either, operands, edit pieces)
      pieces.push(:bars)
      lay_out_under(right, :either, operands, edit pieces)
    }
  }
}

fn lay_out_under(formula: Formula, parent: Parent, operands: [Operand], edit pieces: List<Piece>) {
  proved require reading_of(pieces, operands).awaits(parent)
  claim reading_of(pieces, operands).has_added(reading_of(old pieces, operands), formula, parent)
  claim not is_bound(reading_of(pieces, operands).last, :loose, operands)

  if stands_bare(formula, parent, operands) {
    return lay_out_bare(formula, parent, operands, edit pieces)
  }

  pieces.push(:open)
  lay_out_bare(formula, :nothing, operands, edit pieces)
  prove is_same(reading_of(pieces, operands).group.formula(), formula)
  pieces.push(:close)
}

fn lay_out(formula: Formula, operands: [Operand]) -> List<Piece> {
  claim meaning(result, operands) is some(read_back) and can_replace(read_back, formula, [])

  var pieces = List<Piece>()
  lay_out_under(formula, :nothing, operands, edit pieces)
  pieces
}

fn Piece.text(self, operands: [Operand], source: Source) -> Text {
  match self {
    :constant(value) => "{value}"
    :operand(term) => source.excerpt(operands[term.id].span)
    :bang => "!"
    :ampersands => " && "
    :bars => " || "
    :open => "("
    :close => ")"
  }
}

spec fn spells(text: Str, piece: Piece, operands: [Operand], source: Source) -> Bool {
  match piece {
    :constant(value) => text == if value { "true" } else { "false" }
    :operand(term) =>
      operands.get(term.id) is some(operand) and text == source.excerpt(operand.span)
    :bang => text == "!"
    :ampersands => text == " && "
    :bars => text == " || "
    :open => text == "("
    :close => text == ")"
  }
}

// Says whether the text is code with the formula's value and effects, wherever the facts hold.
pub spec fn acts_as(
  text: Str,
  formula: Formula,
  facts: [Formula],
  operands: [Operand],
  source: Source,
) -> Bool {
  any pieces: List<Piece> {
    meaning(pieces, operands) is some(read_back)
      and can_replace(read_back, formula, facts)
      and any texts: List<Text> {
        text == texts.join("")
          and texts.size == pieces.size
          and every at, piece in pieces { spells(texts[at], piece, operands, source) }
      }
  }
}

pub fn write(formula: Formula, operands: [Operand], source: Source) -> Text {
  claim acts_as(result, formula, [], operands, source)

  lay_out(formula, operands).map(piece => piece.text(operands, source)).join("")
}
