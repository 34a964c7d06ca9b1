// Why a command was refused. The client is sent `error` and the case's name, and nothing changes.
pub type Refusal =
  | unknown_turbine  // The token is good, but its turbine isn't on the roster.
