// The stretches of time round a disturbance, which finding it and studying it both go by.

// The frequency is followed from this long before a disturbance is noticed.
pub const lead_seconds = 10

// Jumps belong to one disturbance until this long has passed without any.
pub const quiet_seconds = 10

// The fall, its swings and the start of the recovery all belong to the trip that caused them.
pub const shortest_grid_wide_seconds = 60

// The lowest point is looked for until a disturbance has gone quiet, which takes at least this long
// unless another cuts it short.
pub const least_search_seconds = shortest_grid_wide_seconds + quiet_seconds

// A recovery is followed for this long, or until the next grid-wide disturbance that isn't only a
// kick.
pub const longest_recovery_seconds = 15 * 60
