// Signing in. A connection's first line says whether it's a booth or a panel leader, and proves it.
import net
import server/auth_throttle
import server/config
import ./rejection { Rejection }

pub type Role = leader | booth

pub type Tokens { leaders: config.Tokens, booths: config.Tokens }

pub fn tokens_from_env() -> Tokens {
  leaders = config.tokens_from_env("LEADER_TOKENS")
  booths = config.tokens_from_env("BOOTH_TOKENS")
  if leaders.overlaps(booths) {
    fail config.exit_error(2, "a token is in both LEADER_TOKENS and BOOTH_TOKENS")
  }

  Tokens { leaders, booths }
}

// The line is "LOGIN leader TOKEN" or "LOGIN booth TOKEN".
pub fn sign_in(socket: net.Conn, line: [u8], tokens: Tokens) -> Role {
  text = line.utf8() else fail Rejection.denied
  ["LOGIN", role_name, token] = text.words().list() else fail Rejection.denied
  role = Role.from_name(role_name) else fail Rejection.denied
  accepted = match role {
    :leader => tokens.leaders
    :booth => tokens.booths
  }

  match auth_throttle.verify_token_text(socket, token, accepted) {
    :valid(_) => role
    :invalid => fail Rejection.denied
    :try_later => fail Rejection.busy
  }
}
