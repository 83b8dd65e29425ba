// Parses a line into a request. README.md lists the commands.
import ./access { Role }
import ./bundles { BundleNumber, Pieces, Shirts }
import ./crew { Name }
import ./cutting { Batch, Gap }
import ./rejection { Rejection }
import ./stations { Part, Station }

pub type Request = query(Query) | command(Command) | watch

pub type Query = board | crew | bundle(BundleNumber)

pub type Command =
  | cut(bundle: BundleNumber, size: Shirts)
  | pick_up(operator: Name, bundle: BundleNumber, sleeves: BundleNumber?)
  | pass_on(operator: Name, bundle: BundleNumber)
  | put_back(operator: Name, bundle: BundleNumber)
  | send_back(operator: Name, bundle: BundleNumber, to: Station, shirts: Shirts)
  | scrap(operator: Name, bundle: BundleNumber, part: Part, count: Pieces, had: Pieces)
  | write_off(bundle: BundleNumber)
  | plan(batch: Batch)
  | unplan(first: BundleNumber, last: BundleNumber)
  | set_skills(operator: Name, skills: List<Station>)
  | remove_operator(operator: Name)
  | clock_in(operator: Name)
  | clock_out(operator: Name)
  | come_back(operator: Name)
  | move(operator: Name, machine: Name)
  | accept(suggestion: Int)
  | add_machine(machine: Name, station: Station)
  | remove_machine(machine: Name)
  | mark_broken(machine: Name)
  | mark_fixed(machine: Name)

pub fn Request.needed_role(self) -> Role {
  claim every role: Role { role.covers(result) == may_ask(role, self) }

  match self {
    :query(_) | :watch => :display
    :command(command) => match command {
      :cut(..) | :pick_up(..) | :pass_on(..) | :put_back(..) => :terminal
      :send_back(..) | :scrap(..) => :terminal
      :clock_in(_) | :clock_out(_) | :come_back(_) | :mark_broken(_) | :mark_fixed(_) => :terminal
      :set_skills(..) | :remove_operator(_) | :add_machine(..) | :remove_machine(_) => :supervisor
      :move(..) | :accept(_) | :write_off(_) | :plan(_) | :unplan(..) => :supervisor
    }
  }
}

// What each role may ask for. A new command is for supervisors alone until it's listed here.
pub spec fn may_ask(role: Role, request: Request) -> Bool {
  :command(command) = request else return true
  match role {
    :display => false
    :terminal => command is :cut(..)
      | :pick_up(..)
      | :pass_on(..)
      | :put_back(..)
      | :send_back(..)
      | :scrap(..)
      | :clock_in(_)
      | :clock_out(_)
      | :come_back(_)
      | :mark_broken(_)
      | :mark_fixed(_)
    :supervisor => true
  }
}

// Reads a connection's first line, and returns the role that it asks for and its token.
pub fn parse_login(line: [u8]) -> (Role, Text)? {
  ["LOGIN", role, token] = (try line.utf8()).words().list() else return none
  (try Role.from_name(role), token)
}

// Each verb has one arm, here or in `parse_command`, which returns if the arguments have its shape.
// So only a word with no arm is `unknown`, which closes the connection.
pub fn parse(line: [u8]) -> Request {
  text = line.utf8() else fail Rejection.unknown
  words = text.words().list()
  verb = words.first() else fail Rejection.unknown
  args = words[1..]
  match verb {
    "BOARD" => if args is [] { return :query(:board) }
    "WATCH" => if args is [] { return :watch }
    "BUNDLE" => if args is [bundle] { return :query(:bundle(parse_bundle(bundle))) }
    "CREW" => if args is [] { return :query(:crew) }
    else => if parse_command(verb, args) is some(command) { return :command(command) }
  }

  fail Rejection.args
}

// Returns none if the arguments don't have the verb's shape. The verbs are in README.md's order.
fn parse_command(verb: Str, args: [Str]) -> Command? {
  match verb {
    "CUT" => if args is [bundle, size] { return :cut(parse_bundle(bundle), parse_shirts(size)) }
    "TAKE" => if args is [operator, bundle] {
      return :pick_up(parse_name(operator), parse_bundle(bundle), none)
    } else if args is [operator, bodies, sleeves] {
      return :pick_up(parse_name(operator), parse_bundle(bodies), parse_bundle(sleeves))
    }
    "DONE" => if args is [operator, bundle] {
      return :pass_on(parse_name(operator), parse_bundle(bundle))
    }
    "PUTBACK" => if args is [operator, bundle] {
      return :put_back(parse_name(operator), parse_bundle(bundle))
    }
    "REWORK" => if args is [operator, bundle, to, shirts] {
      return :send_back(
        parse_name(operator),
        parse_bundle(bundle),
        parse_station(to),
        parse_shirts(shirts),
      )
    }
    "SCRAP" => if args is [operator, bundle, part, count, "OF", had] {
      return :scrap(
        parse_name(operator),
        parse_bundle(bundle),
        Part.from_name(part) else fail Rejection.bad,
        parse_pieces(count),
        parse_pieces(had),
      )
    }
    "IN" => if args is [operator] { return :clock_in(parse_name(operator)) }
    "OUT" => if args is [operator] { return :clock_out(parse_name(operator)) }
    "BACK" => if args is [operator] { return :come_back(parse_name(operator)) }
    "BROKEN" => if args is [machine] { return :mark_broken(parse_name(machine)) }
    "FIXED" => if args is [machine] { return :mark_fixed(parse_name(machine)) }
    "ACCEPT" => if args is [id] { return :accept(parse_number(id)) }
    "MOVE" => if args is [operator, machine] {
      return :move(parse_name(operator), parse_name(machine))
    }
    "WRITEOFF" => if args is [bundle] { return :write_off(parse_bundle(bundle)) }
    "PLAN" => if args is [first, last, shirts, start, gap] {
      return :plan(Batch {
        first: parse_bundle(first),
        last: parse_bundle(last),
        shirts: parse_shirts(shirts),
        start: cutting.parse_time(start) else fail Rejection.bad,
        gap: Gap.of(parse_number(gap)) else fail Rejection.bad,
      })
    }
    "UNPLAN" => if args is [first, last] { return :unplan(parse_bundle(first), parse_bundle(last)) }
    "OPERATOR" => if args is [operator, _, ..] {
      return :set_skills(parse_name(operator), parse_skills(args[1..]))
    }
    "MACHINE" => if args is [machine, station] {
      return :add_machine(parse_name(machine), parse_station(station))
    }
    "REMOVE" => if args is ["OPERATOR", operator] {
      return :remove_operator(parse_name(operator))
    } else if args is ["MACHINE", machine] {
      return :remove_machine(parse_name(machine))
    }
    else => fail Rejection.unknown
  }

  none
}

fn parse_number(word: Str) -> Int { word.parse_digits(10) else fail Rejection.bad }

fn parse_bundle(word: Str) -> BundleNumber {
  BundleNumber.of(parse_number(word)) else fail Rejection.bad
}

fn parse_shirts(word: Str) -> Shirts { Shirts.of(parse_number(word)) else fail Rejection.bad }

fn parse_pieces(word: Str) -> Pieces {
  pieces = Pieces.of(parse_number(word)) else fail Rejection.bad
  if pieces == 0 { fail Rejection.bad }
  pieces
}

fn parse_name(word: Str) -> Name { Name.of(word) else fail Rejection.bad }

fn parse_station(word: Str) -> Station { Station.from_name(word) else fail Rejection.bad }

// Returns each station once, in the line's order.
fn parse_skills(words: [Str]) -> List<Station> {
  named = words.map(word => parse_station(word))
  Station.all.filter(station => named.has(station))
}
