// What a player can propose, and the ring that it would make. Positions here count from 1, as they
// do for players.
import ./ring { chained, closed, rotate, weld }

pub const max_replaced = 8
pub const max_written = 16

// The letters clockwise from `first` to `last`, which cross the join if `last` is the smaller.
pub data Span { first: Int, last: Int }

pub type Place = after(Int) | over(Span)

pub type Move =
  | add(word: Text, place: Place, letters: Text)  // writes `letters` there, to claim `word`
  | tighten(pieces: List<Span>)                   // makes a new ring of these pieces of the old

pub type Piece = numbered(Span) | named(Text)

// A move as a player typed it, in which claimed words may stand for numbers.
pub type Request =
  | add(word: Text, place: Place, letters: Text)
  | add_after(word: Text, named: Text, letters: Text)
  | tighten(pieces: List<Piece>)

// A bare add is `add WORD` with no place, which claims a word that's already there. It's made as an
// add that writes nothing. After any letter would do for that, and every ring has a letter 1.
const bare_place = Place.after(1)

pub fn Move.bare_add(word: Str) -> Move {
  claim result == bare_add_of(word)

  :add(word, bare_place, "")
}

pub fn Request.bare_add(word: Str) -> Request {
  claim result is :add(same, place, letters) and Move.add(same, place, letters) == bare_add_of(word)

  :add(word, bare_place, "")
}

// What claims mean by a bare add. It has its own 1, so that a slip in the code can't change it.
pub spec fn bare_add_of(word: Str) -> Move { :add(word, :after(1), "") }

pub fn Move.added_word(self) -> Str? {
  if self is :add(word, _, _) { word } else { none }
}

pub fn Request.added_word(self) -> Str? {
  if self is :add(word, _, _) | :add_after(word, _, _) { word } else { none }
}

pub fn Span.is_on(self, ring_size: Size) -> Bool {
  1 <= @first <= ring_size and 1 <= @last <= ring_size
}

// The letters that a player points at with a span.
pub spec fn inside(ring: [u8], span: Span) -> [u8] {
  if not (1 <= span.first <= ring.size and 1 <= span.last <= ring.size) { return [] }
  if span.first <= span.last {
    ring[span.first - 1..span.last]
  } else {
    ring[span.first - 1..] + ring[..span.last]
  }
}

// All the other letters, clockwise from just after the place.
pub spec fn outside(ring: [u8], place: Place) -> [u8] {
  match place {
    :after(position) if 1 <= position <= ring.size => ring[position..] + ring[..position]
    :over(Span { first, last }) if 1 <= first <= last <= ring.size =>
      ring[last..] + ring[..first - 1]
    :over(Span { first, last }) if 1 <= last < first <= ring.size => ring[last..first - 1]
    else => []
  }
}

pub fn Span.size_on(self, ring_size: Size) -> Size {
  require @is_on(ring_size)

  if @first <= @last { @last - @first + 1 } else { ring_size - @first + 1 + @last }
}

pub fn Span.letters(self, ring: [u8]) -> List<u8> {
  require @is_on(ring.size)
  claim result == inside(ring, self)

  copy rotate(ring, @first - 1)[..@size_on(ring.size)]
}

// Returns the letters that writing here leaves alone, starting just after the place.
pub fn Place.remainder(self, ring: [u8]) -> List<u8> {
  match self {
    :after(position) => rotate(ring, position)
    :over(span) => copy rotate(ring, span.last)[..ring.size - span.size_on(ring.size)]
  }
}

spec fn Move.positions(self) -> [Int] {
  match self {
    :add(_, :after(position), _) => [position]
    :add(_, :over(span), _) => [span.first, span.last]
    :tighten(pieces) => pieces.map(piece => piece.first) + pieces.map(piece => piece.last)
  }
}

// Whether every position that the move names exists.
pub fn Move.is_on(self, ring_size: Size) -> Bool {
  claim result == every position in @positions() { 1 <= position <= ring_size }

  match self {
    :add(_, :after(position), _) => 1 <= position <= ring_size
    :add(_, :over(span), _) => span.is_on(ring_size)
    :tighten(pieces) => pieces.all(piece => piece.is_on(ring_size))
  }
}

// An add may write up to 16 letters, and has to leave all but 8 of the ring's alone. The numbers
// are the rule's own, so that a slip in the code's constants can't change them.
pub spec fn Move.rewrites_little(self, ring: [u8]) -> Bool {
  if self is :add(_, place, letters) {
    letters.size <= 16 and outside(ring, place).size >= ring.size - 8
  } else {
    true
  }
}

pub fn Move.is_short(self, ring_size: Size) -> Bool {
  require @is_on(ring_size)

  match self {
    :add(_, :after(_), letters) => letters.size <= max_written
    :add(_, :over(span), letters) => {
      letters.size <= max_written and span.size_on(ring_size) <= max_replaced
    }
    :tighten(_) => true
  }
}

pub spec fn Move.intended_ring(self, ring: [u8], longest_word: Int) -> [u8] {
  match self {
    // What was written, and then every letter outside the stretch, in order.
    :add(_, place, letters) => letters.bytes + outside(ring, place)
    // The named pieces in their order, with the ends that match overlapped.
    :tighten(pieces) => closed(chained(pieces.map(piece => inside(ring, piece))), longest_word)
  }
}

// Returns the ring that the move would make. It starts with what the player wrote, or with their
// first piece, so it doesn't depend on where the old ring's join was. The two ends of a tightened
// ring aren't overlapped so far that it gets shorter than `longest_word`.
pub fn Move.apply(self, ring: [u8], longest_word: Size) -> List<u8> {
  require @is_on(ring.size)

  claim result == @intended_ring(ring, longest_word)

  match self {
    :add(_, place, letters) => concat([letters.bytes, place.remainder(ring)])
    :tighten(pieces) => weld(pieces.map(piece => piece.letters(ring)), longest_word)
  }
}

// Where the old ring's letter 1 is, counting from 0, in the ring that `apply` returns. It's none if
// the move writes over that letter, or is a tightening.
pub fn Move.old_head(self, ring_size: Size) -> Size? {
  require @is_on(ring_size)

  match self {
    :add(_, :after(position), letters) => letters.size + ring_size - position
    :add(_, :over(span), letters) if 1 < span.first <= span.last =>
      letters.size + ring_size - span.last
    else => none
  }
}
