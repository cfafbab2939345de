// Reads DISPATCH_TOKENS, and refuses a setting that would leave a name unable to sign in.
import json
import settings
import server/config
import ./wire

const max_token_size = wire.max_line_size - "auth ".size

// Returns each name with its token. The library keeps only their hashes, so it can't list them.
fn list(setting: Str) -> List<(Text, Text)> {
  if setting.trim_start().starts_with("\{") {
    names = json.try_decode<Map<Text, Text>>(setting) else return []
    return names.map((token, name) => (name, token))
  }

  var pairs = List<(Text, Text)>()
  for pair in setting.split(',') {
    if pair.cut(':') is (name, some(token)) { pairs.push((name, token)) }
  }

  pairs
}

pub fn read() -> config.Tokens {
  pairs = if settings.secret("DISPATCH_TOKENS") is some(secret) {
    list(secret.expose())
  } else {
    []
  }

  if pairs.is_empty() {
    fail config.invalid("DISPATCH_TOKENS", "no token was found. List NAME:TOKEN pairs, with commas")
  }

  for (name, token) in pairs {
    if token.size > max_token_size or wire.words(token) != [token] {
      fail config.invalid(
        "DISPATCH_TOKENS",
        "a token of {name} can't sign in. It has to be one word of up to {max_token_size} bytes",
      )
    }
  }

  config.tokens_from_env("DISPATCH_TOKENS")
}
