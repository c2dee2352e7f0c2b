// The tool that's in hand.
import ../drawing/aims { Tool }
import ./selection

pub var in_hand = Tool.select

pub fn pick_up(next: Tool) {
  selection.clear()
  @in_hand = next
}
