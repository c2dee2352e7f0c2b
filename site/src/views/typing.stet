// Text that's been typed in a field, and hasn't been saved yet.
import browser

pub fn is_under_way() -> Bool { document.query_selector("input:read-write:focus") is not none }
