// The headings that the report and the sheets' table share. Each adds its own ending to them.

pub const singles = "Single failures that are enough by themselves"
pub const pairs = "Pairs in which neither failure is enough alone"
pub const top_chance = "Chance of the top fault"
pub const likeliest = "Singles and pairs, likeliest first"
pub const fix_first = "What to fix first"
