// The rules count time in ticks, and every clock on the page shows it in tenths of a second.

pub const ticks_per_second = 50

// Tenths of a second, rounded up.
pub fn in_tenths(ticks: Int) -> Int { (ticks * 10).ceil_div(ticks_per_second) }
