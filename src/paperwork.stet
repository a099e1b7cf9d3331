// What the routes that change rentals and fittings have in common.
import server/http

// One change may move years of lines, at 1 to 3 ms each, and the day's handovers have to outwait
// it.
pub const limits = http.Options { time_limit: 10m }

// The time over which a change makes a difference. `until` is none if that has no end.
pub data Period { since: Moment, until: Moment? }

// Returns the later of two ends, where none is an end that hasn't come.
pub fn later_end(a: Moment?, b: Moment?) -> Moment? { max(try a, try b) }
