// How a call to either server outlasts a brief outage.
import web

// The waits are 150, 300, 600 and 1,200 ms, so the last try comes over 2 seconds after the first.
// Jitter would shorten them.
pub fn retry_within(time_limit: Duration) -> web.Retry {
  web.Retry {
    max_attempts: 5,
    statuses: [429, 500, 502, 503, 504],
    first_delay: 150ms,
    jitter: false,
    time_limit,
  }
}
