// Reads the settings that say who may trade: WORKSHOPS and REMOVED.
import json
import settings
import server/config
import ./names { Workshop }
import ./talk

// `removed` are the workshops whose removal the operator confirms.
pub data Roster { tokens: config.Tokens, removed: List<Text> }

// If either setting is bad, this fails so that the server exits with 2.
pub fn read() -> Roster {
  tokens = read_tokens()
  removed = read_removed(tokens.names())
  Roster { tokens, removed }
}

fn read_tokens() -> config.Tokens {
  // This comes first, since the library refuses some of these tokens without saying whose they are.
  if settings.secret("WORKSHOPS") is some(setting) { check_tokens_fit_hello(setting.expose()) }

  tokens = config.tokens_from_env("WORKSHOPS")
  if tokens.names().any(name => Workshop.of(name) is none) {
    fail config.exit_error(2, "each name in WORKSHOPS has to be 1 to 32 of a-z, 0-9 and -")
  }

  tokens
}

fn check_tokens_fit_hello(setting: Str) {
  for (name, token) in names_and_tokens(setting) {
    // What isn't a workshop's name may be part of a token, so read_tokens refuses it unshown.
    if Workshop.of(name) is some(workshop) and not talk.fits_hello(token) {
      fail config.exit_error(
        2,
        "the token of {workshop} in WORKSHOPS has to be one word that fits in a HELLO line",
      )
    }
  }
}

// Reads both forms of WORKSHOPS, since a config.Tokens has only the tokens' hashes. This leaves out
// what's malformed, which config.tokens_from_env refuses.
fn names_and_tokens(setting: Str) -> List<(Text, Text)> {
  if setting.trim_start().starts_with(`{`) {
    names_by_token = json.decode<Map<Text, Text>>(setting) catch _ { return [] }
    return names_by_token.map((token, name) => (name, token))
  }

  setting.split(',').filter_map(pair => {
    (name, token) = pair.cut(':')
    (Text(name), Text(try token))
  })
}

fn read_removed(workshops: [Text]) -> List<Text> {
  setting = settings.text("REMOVED") else return []
  if setting.is_empty() { return [] }

  // What isn't a workshop's name may be a token, so it isn't shown.
  removed = setting.split(',').map(name => Text(name))
  if removed.any(name => Workshop.of(name) is none) {
    fail config.exit_error(2, "each name in REMOVED has to be 1 to 32 of a-z, 0-9 and -")
  }

  if removed.first_where(name => workshops.has(name)) is some(name) {
    fail config.exit_error(2, "{name} is in REMOVED and also in WORKSHOPS")
  }

  removed
}
