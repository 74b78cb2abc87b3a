// Reads the lines that players type. Nothing that fails to parse is ever shown to anyone.
import ./game { Level }
import ./move { Piece, Request, Span }
import ./words { is_letters }

pub const max_name_size = 16

pub type Command =
  | start
  | play(Request)
  | preview(Request)
  | pass
  | board
  | words(containing: Text)
  | invite(name: Text, level: Level)
  | dismiss(name: Text)
  | who
  | help
  | quit

pub table Misread | advice: Str {
  unknown         | "That isn't a command. Type help."
  bad_add         | "Write it like: add trust 7, add toes 7-1, add cat after 7, add cat after serpent, or add pen."
  bad_tighten     | "Write it like: tighten 1-7 11-15 8-10, or tighten serpent trust cat."
  bad_invite      | "Write it like: invite rex, or invite rex hard. A name is 1 to 16 letters or digits, and a level is easy, medium or hard."
  bad_dismiss     | "Write it like: dismiss rex. A name is 1 to 16 letters or digits."
}

// Everyone sees a name, so it mustn't be able to pass for a message or hold a control character.
pub fn parse_name(line: [u8]) -> Text? {
  name = (try line.utf8()).trim().lower_ascii()
  if not (1 <= name.size <= max_name_size) { return none }
  if not name.bytes.all(byte => byte.is_letter() or byte.is_digit()) { return none }
  name
}

pub fn parse(line: [u8]) -> Command fails Misread {
  text = line.utf8_lossy().lower_ascii()
  parts = text.words().list()
  match parts {
    ["start"] => :start
    ["pass"] => :pass
    ["board"] => :board
    ["words"] => :words("")
    ["words", letters] if is_letters(letters) => :words(letters)
    ["invite", ..] => parse_invite(parts[1..]) else fail Misread.bad_invite
    ["dismiss", name] => :dismiss(parse_name(name) else fail Misread.bad_dismiss)
    ["dismiss", ..] => fail Misread.bad_dismiss
    ["who"] => :who
    ["help"] => :help
    ["quit"] => :quit
    ["try", ..] => :preview(parse_move(parts[1..]))
    else => :play(parse_move(parts))
  }
}

fn parse_invite(parts: [Str]) -> Command? {
  match parts {
    [name] => :invite(try parse_name(name), :medium)
    [name, level] => :invite(try parse_name(name), try Level.from_name(level))
    else => none
  }
}

fn parse_move(parts: [Str]) -> Request fails Misread {
  match parts {
    ["add", ..] => parse_add(parts[1..]) else fail Misread.bad_add
    ["tighten", ..] => parse_tighten(parts[1..]) else fail Misread.bad_tighten
    else => fail Misread.unknown
  }
}

fn parse_add(parts: [Str]) -> Request? {
  word = try parts.first()
  if not is_letters(word) { return none }
  match parts[1..] {
    [] => Request.bare_add(word)
    ["after", target] => parse_add_after(word, target, word)
    ["after", target, letters] => parse_add_after(word, target, try parse_letters(letters))
    [span] => :add(word, :over(try parse_span(span)), word)
    [span, letters] => :add(word, :over(try parse_span(span)), try parse_letters(letters))
    else => none
  }
}

// The target is a letter's number, or a word.
fn parse_add_after(word: Str, target: Str, letters: Str) -> Request? {
  if is_letters(target) { return :add_after(word, target, letters) }
  :add(word, :after(try parse_position(target)), letters)
}

fn parse_tighten(parts: [Str]) -> Request? {
  if parts.is_empty() { return none }
  var pieces = List<Piece>()
  for part in parts {
    pieces.push(if is_letters(part) { :named(part) } else { :numbered(try parse_span(part)) })
  }

  :tighten(pieces)
}

// A dash stands for no letters at all.
fn parse_letters(text: Str) -> Text? {
  if text == "-" { "" } else if is_letters(text) { text } else { none }
}

// Reads "3-7", or "3" for a single letter.
fn parse_span(text: Str) -> Span? {
  (first, last) = text.cut('-')
  Span { first: try parse_position(first), last: try parse_position(last else first) }
}

fn parse_position(text: Str) -> Int? { Int.of(try text.parse_digits(10)) }
