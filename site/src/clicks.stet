// Whether a click is the second of a double click, or a later one. The page drops those by itself
// only where another control has taken the first one's place.
pub fn is_repeat(click: PointerEvent) -> Bool { click.click_count > 1 }
