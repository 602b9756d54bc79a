// The garages that may trade, which whoever runs the server lists in a file.
import net
import server/auth_throttle
import server/config
import ./posts { Word }
import ./rejection { Rejection }

pub const max_garages = 200
const min_token_size = 16  // in bytes

pub type Garages { tokens: config.Tokens }

pub fn load(file: Path) -> Garages {
  tokens = config.tokens_from_file(file)
  names = tokens.names()
  if names.size > max_garages {
    fail config.exit_error(2, "there can be at most {max_garages} garages")
  }

  for name in names {
    if posts.to_word(name) != name {
      fail config.exit_error(2, "a garage's name has to be one word in lower case, unlike {name}")
    }
  }

  Garages { tokens }
}

pub fn Garages.names(self) -> List<Text> { @tokens.names() }

// Reads the names that were given to --remove.
pub fn Garages.parse_former(self, arguments: [Text]) -> List<Text> {
  var former = List<Text>()
  for argument in arguments {
    for typed in argument.split(',') {
      name = posts.to_word(typed) else fail config.exit_error(
        2,
        "--remove takes names with commas between, unlike {argument}",
      )

      if @tokens.has(name) {
        fail config.exit_error(2, "--remove names the garage {name}, which is still listed")
      }

      former.push(name)
    }
  }

  former
}

// Returns the garage whose token this is.
pub fn Garages.identify(self, socket: net.Conn, token: Str) -> Word fails Rejection {
  claim if succeeds { token.size >= 16 }

  // A short token matches nothing, but counts against its address as any wrong one does.
  no_tokens = config.empty_tokens()
  candidates = if token.size < min_token_size { no_tokens } else { @tokens }
  match auth_throttle.verify_token_text(socket, token, candidates) {
    :valid(name) => Word.of(name) else panic("`load` checked each name")
    :invalid => fail Rejection.bad_token
    :try_later => fail Rejection.later
  }
}
