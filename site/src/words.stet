// Words that many screens use.

pub fn presses(count: Int) -> Text { count.with_noun("press", "presses") }
