// Who may log in. No message here repeats a name from a variable, since that could be a token that
// was put on the wrong side of its colon.
import settings
import server/config
import ./roster { Roster }

pub fn read_turbine_tokens(listed: Roster) -> config.Tokens {
  tokens = read_tokens("TURBINE_TOKENS")
  left_out = listed.filter(entry => not tokens.has(entry.name))
  if not left_out.is_empty() {
    // Each gets its own line, since the log cuts a long one short.
    for entry in left_out { Log.line("turbine {entry.name} has no token") }
    fail config.invalid("TURBINE_TOKENS", "each listed turbine needs a token")
  }

  tokens
}

fn read_tokens(variable: Literal) -> config.Tokens {
  if settings.has(variable) { config.tokens_from_env(variable) } else { config.empty_tokens() }
}
