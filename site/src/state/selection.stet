// The part of the house whose panel is open.
import ./gesture

// Each is a place in one of the house's lists.
pub type Selection = nothing | opening(Size) | room(Size)

pub var current = Selection.nothing

pub live room: Size? = if @current is :room(index) { index } else { none }

// This ends any press. A choice that's made during a drag may be of something in the draft, so it
// does no more than that.
pub fn choose(next: Selection) {
  was_dragging = gesture.is_dragging
  gesture.cancel()
  if not was_dragging { @current = next }
}

pub fn clear() { choose(:nothing) }

// For a press to select what it's on, without ending itself.
pub fn follow_press(next: Selection) { @current = next }
