// Reads the text of a reply, whether it came from a Floor or from the whole server.

// Returns the lines that begin with this.
pub fn lines_of(reply: Str, prefix: Str) -> Text {
  reply.lines().filter(line => line.starts_with(prefix)).join("\n")
}

// Returns the line about one thing, such as the "STATION" that's named "hem".
pub fn line_of(reply: Str, kind: Str, name: Str) -> Text {
  reply.lines().first_where(line => line.starts_with("{kind} {name} "))
    else panic("no {kind} {name}")
}

// Returns the value of a line's `key=value`.
pub fn field(line: Str, key: Str) -> Text {
  line.words().filter_map(word => word.strip_prefix("{key}=")).first()
    else panic("no {key} in {line}")
}

pub fn number(line: Str, key: Str) -> Int {
  field(line, key).to_int() else panic("{key} isn't a number")
}

pub fn rate(board: Str, station: Str) -> Int { number(line_of(board, "STATION", station), "rate") }

// Returns the operator's status and machine, such as one of the three below.
pub fn place(crew: Str, operator: Str) -> Text {
  line_of(crew, "OPERATOR", operator).words().list()[2..4].join(" ")
}

pub const away = "status=away machine=-"
pub const spare = "status=spare machine=-"
pub const at_m1 = "status=working machine=m1"
