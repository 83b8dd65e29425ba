// Who a client is, and what it may ask for.
import net
import settings
import server/auth_throttle
import server/config

// Each role may do all that the ones above it in this table may.
pub table Role | rank: Int {
  display      | 0  // A floor display, which only reads.
  terminal     | 1  // A terminal on the line, where operators report their work.
  supervisor   | 2
}

pub fn Role.covers(self, needed: Role) -> Bool { @rank >= needed.rank }

pub type Tokens { display: config.Tokens, terminal: config.Tokens, supervisor: config.Tokens }

// A line needs a supervisor, but can do without the other roles.
pub fn tokens_from_env() -> Tokens {
  var tokens = Tokens {
    display: config.empty_tokens(),
    terminal: config.empty_tokens(),
    supervisor: config.tokens_from_env("SUPERVISOR_TOKENS"),
  }

  if settings.has("DISPLAY_TOKENS") { tokens.display = config.tokens_from_env("DISPLAY_TOKENS") }
  if settings.has("TERMINAL_TOKENS") { tokens.terminal = config.tokens_from_env("TERMINAL_TOKENS") }
  tokens
}

// A client that has signed in. Only `sign_in` can make one.
pub type Client { pub readonly name: Text, pub readonly role: Role }

pub fn Tokens.sign_in(self, socket: net.Conn, role: Role, token: Str) -> Client? {
  accepted = match role {
    :display => @display
    :terminal => @terminal
    :supervisor => @supervisor
  }

  match auth_throttle.verify_token_text(socket, token, accepted) {
    :valid(name) => Client { name, role }
    :invalid | :try_later => none
  }
}
