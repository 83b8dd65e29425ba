// Parses a line into a request. README.md lists the commands.
import ./access { Role }
import ./bundles { BundleNumber, Shirts }
import ./rejection { Rejection }

pub type Request = command(Command)

pub type Command = cut(bundle: BundleNumber, size: Shirts)

pub fn Request.needed_role(self) -> Role {
  match self {
    :command(:cut(..)) => :terminal
  }
}

// Reads a connection's first line, and returns the role that it asks for and its token.
pub fn parse_login(line: [u8]) -> (Role, Text)? {
  ["LOGIN", role, token] = (try line.utf8()).words().list() else return none
  (try Role.from_name(role), token)
}

const verbs: List<Text> = ["CUT"]

pub fn parse(line: [u8]) -> Request {
  text = line.utf8() else fail Rejection.unknown
  match text.words().list()[..] {
    ["CUT", bundle, size] => :command(:cut(parse_bundle(bundle), parse_shirts(size)))
    [verb, ..] if verbs.has(verb) => fail Rejection.args
    else => fail Rejection.unknown
  }
}

fn parse_number(word: Str) -> Int { word.parse_digits(10) else fail Rejection.bad }

fn parse_bundle(word: Str) -> BundleNumber {
  BundleNumber.of(parse_number(word)) else fail Rejection.bad
}

fn parse_shirts(word: Str) -> Shirts { Shirts.of(parse_number(word)) else fail Rejection.bad }
