// Parses a visitor's line into a request.

pub type Request = look | help | quit

// Why a line isn't a request.
pub type Mistake = unknown_command

pub fn Mistake.advice(self) -> Text {
  match self {
    :unknown_command => "I don't know that command. Try: help"
  }
}

pub const help: Str = """
  look                show the sheet in letters
  help                show this
  quit                leave
  """

pub fn parse(line: [u8]) -> Request {
  text = line.utf8_lossy().lower_ascii()
  match text.words().list()[..] {
    ["look"] => :look
    ["help"] => :help
    ["quit"] => :quit
    else => fail Mistake.unknown_command
  }
}
