// A button whose second press takes back its first has to ignore the rest of a double click.
pub fn is_repeat(event: PointerEvent) -> Bool { event.click_count > 1 }
