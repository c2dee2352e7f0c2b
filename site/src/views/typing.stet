// Text that's been typed in a field, and hasn't been saved yet.
import browser

fn field() -> HTMLInputElement? {
  document.query_selector("input:read-write:focus")?.as<HTMLInputElement>()
}

pub fn is_under_way() -> Bool { field() is not none }

// A field is saved as it loses the focus, and the new results can move a control out from under the
// pointer, or take it away. So the focus stays put until the click, which is by then bound for that
// control, and moves before the control hears it.
pub fn guard_presses(page: Element) {
  page.on_mousedown(event => if pressed_while_typing(event) is not none { event.prevent_default() })
  page.on_click(
    event => pressed_while_typing(event)?.focus(focus_visible: false, prevent_scroll: true),
    capture: true,
  )
}

// Another field or a select takes its press as the button goes down, so it needs no such care.
fn pressed_while_typing(event: Event) -> Element? {
  target = try event.target?.as<Element>()
  if not is_under_way() or target.closest("input:read-write, select") is not none { return none }
  target.closest("button, label")
}

// For Escape in a field that stays on the page, so that the browser has no change to report when it
// loses the focus. A field in a part's panel needn't call this. Escape is also the shortcut that
// closes the panel (state/commands.stet), and the field goes with it before it reports a change.
pub fn put_back(saved: Str) {
  if field() is some(it) { it.value = saved }
}
