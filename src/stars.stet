// How a finished season is judged.

// A season earns a star for each of these that its cash reaches.
pub const targets = [15_000, 35_000, 55_000, 75_000]

pub fn earned(cash: Int) -> Size { targets.count(target => cash >= target) }

test "the fourth star is at $75,000" { expect [74_999, 75_000].map(cash => earned(cash)) == [3, 4] }
