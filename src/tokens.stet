// Reads TOKENS. A skipper who is missing from it loses their request or offer at startup, so a slip
// that can be noticed has to stop the relay first.
import json
import settings
import server/config
import ./notes { Name }
import ./protocol
import ./session

// A token has to fit on its LOGIN line.
const max_token_size = session.max_line_size - "LOGIN ".size

pub fn read() -> config.Tokens {
  // The library keeps only the tokens' hashes, and doesn't say whose token it refuses. So they're
  // checked here first. A name that isn't one word may have a token in it, and is never shown.
  for (name, token) in pairs_in(settings.secret("TOKENS")?.expose() else "") {
    if notes.is_name(name) and not can_be_sent(token) {
      fail config.exit_error(
        2,
        "the token for {name} in TOKENS has to be one word of at most {max_token_size} bytes. Is a comma missing?",
      )
    }
  }

  fleet = config.tokens_from_env("TOKENS")
  if not fleet.names().all(name => notes.is_name(name)) {
    fail config.exit_error(2, "a name in TOKENS has to be one word of printable ASCII")
  }

  fleet
}

fn can_be_sent(token: Text) -> Bool {
  token.size <= max_token_size and protocol.parse_login("LOGIN {token}") == token
}

// TOKENS is `name:token,…`, or a JSON object from tokens to names. What is neither gives no pair,
// and `config.tokens_from_env` refuses it.
fn pairs_in(text: Str) -> List<(Name, Text)> {
  if text.trim().starts_with("\{") {
    names = json.try_decode<Map<Text, Name>>(text) else return []
    return names.map((token, name) => (name, token))
  }

  text.split(',').filter_map(pair => {
    (name, token) = pair.cut(':')
    (Text(name), Text(try token))
  })
}
