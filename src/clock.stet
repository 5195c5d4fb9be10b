// All times in this program are whole seconds since 1970 in UTC, so none is ever rounded.

pub const minute = 60
pub const hour = 60 * minute
pub const day = 24 * hour
