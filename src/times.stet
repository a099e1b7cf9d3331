// The times that callers may send.

// 0000-01-01 and 10000-01-01, in UTC.
const earliest = Moment.from_seconds(-62_167_219_200)
const too_late = Moment.from_seconds(253_402_300_800)

// Replies give times in UTC, and an offset can carry one out of the years that RFC 3339 has.
pub type Time = Moment where earliest <= it < too_late, "must be in the years 0 to 9999, in UTC"
