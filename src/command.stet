// Reads the lines that players type. Nothing that fails to parse is ever shown to anyone.

pub const max_name_size = 16

pub type Command = start | pass | board | who | quit

// Everyone sees a name, so it mustn't be able to pass for a message or hold a control character.
pub fn parse_name(line: [u8]) -> Text? {
  name = (try line.utf8()).trim().lower_ascii()
  if not (1 <= name.size <= max_name_size) { return none }
  if not name.bytes.all(byte => byte.is_letter() or byte.is_digit()) { return none }
  name
}

pub fn parse(line: [u8]) -> Command? {
  text = (try line.utf8()).lower_ascii()
  match text.words().list() {
    ["start"] => :start
    ["pass"] => :pass
    ["board"] => :board
    ["who"] => :who
    ["quit"] => :quit
    else => none
  }
}
