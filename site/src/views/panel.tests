import test_tabs { css }
import ../helpers { open_sample }

with test_tabs

test "a room's panel or an opening's is printed without Done and the bin" {
  (part, bin) =
    each(("Room: Hall", "Remove this room"), ("Door: Hall to Bathroom", "Remove this opening"))
  tab = open_sample()
  tab.press_in(part, "enter")
  expect tab.is_visible("Done") and tab.is_visible(bin)
  tab.set_printing(true)
  expect tab.is_visible(css("#inspector h2"))
    and not tab.is_visible("Done")
    and not tab.is_visible(bin)
}
