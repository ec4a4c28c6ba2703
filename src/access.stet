// Who may do what. A build's token ships inside every test build, so it can only send battles.
import net
import server/auth_throttle
import server/config
import ./protocol { Request }

pub type Role = build | designer

pub type Tokens { builds: config.Tokens, designers: config.Tokens }

pub fn tokens_from_env() -> Tokens {
  builds = config.tokens_from_env("BUILD_TOKENS")
  designers = config.tokens_from_env("DESIGNER_TOKENS")
  if builds.overlaps(designers) {
    fail config.exit_error(2, "BUILD_TOKENS and DESIGNER_TOKENS mustn't share a token")
  }

  Tokens { builds, designers }
}

// Checks a line of the form `AUTH role token`.
pub fn Tokens.sign_in(self, socket: net.Conn, line: [u8]) -> Role? {
  ["AUTH", role_name, token] = (try line.utf8()).words().list() else return none
  role = try Role.from_name(role_name)
  known = match role {
    :build => @builds
    :designer => @designers
  }

  match auth_throttle.verify_token_text(socket, token, known) {
    :valid(_) => role
    :invalid | :try_later => none
  }
}

pub fn Role.may(self, request: Request) -> Bool {
  self is :designer or request is :write(:battle(..) | :event(..)) | :query(:missing(_))
}
