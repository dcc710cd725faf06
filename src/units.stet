// The measures of time that claims use. They repeat those in quarters.stet on purpose: if a claim
// shared a constant with the code, a slip in it would change both, and still be proved. So the code
// must never use these.

pub const quarters_per_hour = 4
pub const quarters_per_day = 96
pub const quarters_per_week = 672
pub const ms_per_quarter = 900_000
pub const micros_per_quarter = 900_000_000

// How many quarter hours Manila's clock is ahead of UTC.
pub const manila_offset = 32
