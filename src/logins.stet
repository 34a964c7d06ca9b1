// The connections that are logged in as subscribers.

// Each of these has a slot kept for it.
pub const max_per_name = 2
