// A connection begins with `LOGIN token`. The token decides the name that goes with its edits, so
// nobody can edit under someone else's.
import server/auth_throttle
import server/config
import server/listener
import ./protocol

// Reads the staff's names and tokens from TOKENS.
pub fn read_tokens() -> config.Tokens {
  tokens = config.tokens_from_env("TOKENS")
  if not tokens.names().all(name => is_one_word(name)) {
    fail config.exit_error(2, "each name in TOKENS has to be one word of printable ASCII")
  }

  tokens
}

// A name is sent to clients, where a space or a line break would pass for part of the protocol.
fn is_one_word(name: Str) -> Bool { not name.is_empty() and name.bytes.all(c => c is '!'..='~') }

// Reads and answers the first request. Returns the client's name, or none if it's refused.
pub fn identify(edit connection: listener.Connection, tokens: config.Tokens) -> Text? {
  claim if succeeds and result is some(name) {
    auth_throttle.verify_token_text returned :valid(name)
  }

  connection.mark_idle()
  line = connection.read_line(protocol.max_request_size)
  reason = match protocol.parse_login(line) {
    none => "login_first"
    some(token) => match auth_throttle.verify_token_text(connection.socket, token, tokens) {
      :valid(name) => {
        connection.send("OK {name}\n")
        return name
      }
      :invalid => "denied"
      :try_later => "busy"
    }
  }

  connection.send("ERR {reason}\n")
  none
}
