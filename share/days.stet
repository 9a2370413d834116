// Days, and how they're written.

pub fn in_days(count: Int) -> Text { count.with_noun("day", "days") }
