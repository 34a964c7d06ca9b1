// Why a command was refused. The client is sent `error` and the case's name, and the broker's
// state doesn't change.
pub type Refusal =
  | unknown_turbine  // The token is good, but its turbine isn't on the roster.
  | not_logged_in
  | off_schedule  // The reading's time isn't a multiple of its turbine's period.
  | late          // The reading's second is settled.
  | early         // The reading's time is too far ahead of the clock.
  | duplicate     // The turbine already has a reading for that time.
  | unknown_source
  | bad_window  // A length or a step isn't a whole number of seconds from 1s to 24h.
  | bad_group   // A part of a group is empty or repeated, or is `all` beside another.
  | feed_exists
  | unknown_feed
  | too_many_feeds
  | too_many_groups

// Ends the connection, with a last line that gives the case's name.
pub type Offense = bad_command | bad_token | try_later
