// Who may log in. No message here repeats a name from a variable, since that could be a token that
// was put on the wrong side of its colon.
import json
import net
import settings
import server/auth
import server/auth_throttle
import server/config
import ./roster { Name, Roster }

// Whose a token is.
pub type Owner = turbine(name: Text) | subscriber(name: Text)

pub type Access { turbines: config.Tokens, subscribers: config.Tokens }

pub fn Access.from_env(listed: Roster) -> Access {
  turbines = read_turbine_tokens(listed)
  subscribers = read_subscriber_tokens(turbines)
  Access { turbines, subscribers }
}

// A name counts once, however many tokens it has.
pub fn Access.subscriber_count(self) -> Size { @subscribers.names().size }

// Whether the token was found under that name, among the tokens of that kind.
spec fn Access.has_verified(self, token: Str, owner: Owner) -> Bool {
  match owner {
    :turbine(name) => was_found(token, @turbines, name)
    :subscriber(name) => was_found(token, @subscribers, name)
  }
}

spec fn was_found(token: Str, tokens: config.Tokens, name: Str) -> Bool {
  any auth.verify_token_text(text, all) returned found {
    text == token and identical(all, tokens) and found?.id == name
  }
}

// Both kinds of token are tried in one attempt. With an attempt for each, a right token of the
// second kind would count as a wrong guess at the first.
pub fn Access.verify(self, socket: net.Conn, token: Str) -> auth_throttle.Outcome<Owner> {
  claim if result is :valid(owner) { @has_verified(token, owner) }

  origin = auth_throttle.from_conn(socket).unless_long_token_text(token)
  auth_throttle.attempt(origin, () => @owner_of(token))
}

fn Access.owner_of(self, token: Str) -> Owner? {
  if auth.verify_token_text(token, @turbines) is some(found) { return :turbine(found.id) }
  :subscriber((try auth.verify_token_text(token, @subscribers)).id)
}

fn read_turbine_tokens(listed: Roster) -> config.Tokens {
  tokens = read_tokens("TURBINE_TOKENS")
  left_out = listed.filter(entry => not tokens.has(entry.name))
  if not left_out.is_empty() {
    // Each gets its own line, since the log cuts a long one short.
    for entry in left_out { Log.line("turbine {entry.name} has no token") }
    fail config.invalid("TURBINE_TOKENS", "each listed turbine needs a token")
  }

  tokens
}

fn read_subscriber_tokens(turbines: config.Tokens) -> config.Tokens {
  tokens = read_tokens("SUBSCRIBER_TOKENS")
  if tokens.names().any(name => Name.of(name) is none) {
    fail config.invalid("SUBSCRIBER_TOKENS", "a name has to be up to 64 of a-z, 0-9, - and _")
  }

  if tokens.names().any(name => turbines.has(name)) {
    fail config.invalid("SUBSCRIBER_TOKENS", "it shares a name with TURBINE_TOKENS")
  }

  if tokens.overlaps(turbines) {
    fail config.invalid("SUBSCRIBER_TOKENS", "it shares a token with TURBINE_TOKENS")
  }

  tokens
}

fn read_tokens(variable: Literal) -> config.Tokens {
  if not settings.has(variable) { return config.empty_tokens() }
  tokens = config.tokens_from_env(variable)

  // The library keeps only the tokens' hashes, so the variable is read again to check them.
  value = settings.secret(variable) else return tokens
  written = tokens_in(value.expose()) else fail config.invalid(variable, "it isn't valid JSON")
  for token in written {
    if fault_in(token) is some(fault) { fail config.invalid(variable, fault) }
  }

  tokens
}

// The library takes name:token pairs, or a JSON object that maps each token to its name.
fn tokens_in(value: Str) -> List<Text>? {
  if value.trim().starts_with("\{") { return (try json.try_decode<Map<Text, Text>>(value)).keys() }
  value.split(',').map(pair => pair.cut(':').1 else "")
}

// A short token can be guessed, and may be a name that was swapped with its token. A `login` can't
// carry one that's much longer, or that's two words.
fn fault_in(token: Str) -> LogLine? {
  if token.size < 16 {
    return "a token is under 16 bytes, or was swapped with its name"
  }

  if token.size > 500 { return "a token is over 500 bytes" }
  if token.chars.any(char => char.is_space()) { return "a token has whitespace in it" }
  none
}
