// How long one search may take. directory.stet and feed.stet have the limits on each call.

// Both count from the start of the search. The directory's is shorter, which leaves time to ask the
// feed about the last circle.
pub const whole_search: Duration = 60s
pub const directory: Duration = 45s

// Once someone who leaves now has waited this long, later choices make way for their suggestions.
pub const slow_after: Duration = 1s
