// Steps for page tests, with places given in metres on the plan.
import json
import test_tabs { BrowserTab, becomes_true, css, open_blank_tab, wait }
import ./rules/plan { Plan }
import ./rules/samples { Sample }
import ./rules/testing/houses { plan_of, two_rooms }
import ./state/printer { Printer }

pub data FakePrinter {}

pub FakePrinter is Printer {
  fn print(self) {}
}

pub fn open_with(start: Plan) -> BrowserTab {
  tab = open_blank_tab()
  tab.resize(1280, 860)
  tab.store(:local, "plan", json.encode(start))
  tab.visit("/")
  tab
}

pub fn open_sample() -> BrowserTab { open_with(Sample.three_bedroom.plan()) }

pub fn open_touch_screen(
  width: Int,
  height: Int,
  start: Plan = Sample.three_bedroom.plan(),
) -> BrowserTab {
  tab = open_blank_tab(browser: "touch screen")
  tab.add_touch_screen()
  tab.set_reduced_motion(true)
  tab.resize(width, height)
  tab.store(:local, "plan", json.encode(start))
  tab.visit("/")
  tab
}

// The rules' tests work out this house's flows by hand.
pub fn open_two_rooms() -> BrowserTab { open_with(plan_of(two_rooms())) }

// The first sample with its hall 4 m wide, which leaves a closed gap of 2 m² at the hall's end.
pub fn open_with_narrow_hall() -> BrowserTab {
  tab = open_sample()
  tab.press_in("Room: Hall", "enter")
  tab.type("Width in metres", "4")
  tab.press("enter")
  tab.click("Done")
  tab
}

// The first sample, turned to the right by some presses of 15°.
pub fn open_turned_sample(presses: Int) -> BrowserTab {
  tab = open_sample()
  tab.click("Winds and site")
  for _ in 0..presses { tab.click("Turn right") }
  tab.click("What would help")
  tab
}

pub fn open_file(tab: BrowserTab, text: Str) {
  tab.add_file("plan.json", "application/json", text.bytes)
  tab.type(css("input[type=file]"), "plan.json")
  wait(100ms)
}

pub fn saved_plan(tab: BrowserTab) -> Plan {
  json.try_decode<Plan>(tab.stored(:local, "plan") else "") else panic("no plan is saved")
}

pub fn results(tab: BrowserTab) -> List<Text> { tab.texts(css(".room-result")) }

pub fn score(tab: BrowserTab) -> Text { tab.texts(css("#score")).join("") }

// What the open panel says about the air, for an opening and for a room.
pub fn opening_air(tab: BrowserTab) -> Text { tab.texts(css("#opening-air")).join("") }
pub fn room_air(tab: BrowserTab) -> Text { tab.texts(css("#room-air")).join("") }

// The heading of the panel that's open, as in "Door: Hall to Bathroom". It's blank if none is.
pub fn open_panel(tab: BrowserTab) -> Text { tab.texts(css("#inspector hgroup > *")).join(": ") }

pub fn is_untouched_sample(tab: BrowserTab) -> Bool {
  saved_plan(tab) == Sample.three_bedroom.plan() and score(tab) == "39" and tab.is_disabled("Undo")
}

// The score that each idea promises, once they've been found.
pub fn idea_scores(tab: BrowserTab) -> List<Text> {
  expect becomes_true(10s, () => tab.attribute(css("#ideas"), "aria-busy") == "false")
  tab.texts(css(".new-score")).map(text => text.replace("Score ", ""))
}

// Waits for the answer.
pub fn ask_for_help(tab: BrowserTab, room: Str, time: Str = "at night") {
  tab.press_in("Room: {room}", "enter")
  tab.click("Help this room {time}")
  expect becomes_true(10s, () => tab.count(css("#help:not(.looking)")) == 1)
}

// The page has time to draw while the button is down, as it does under a person's hand. The control
// mustn't move meanwhile.
pub fn click_slowly(tab: BrowserTab, target: Str) {
  tab.point_at(target, 8.0, 8.0)
  before = tab.bounding_box(target)
  tab.pointer_down()

  // A button shrinks a little while it's down, so it's the middle that has to stay put.
  held = tab.bounding_box(target)
  expect (held.y + held.height / 2.0).is_near(before.y + before.height / 2.0, 0.01)
  tab.pointer_up()
}

pub fn point_to(tab: BrowserTab, x: F64, y: F64) {
  tab.point_at(css("#plan"), x * 100.0, y * 100.0)
}

pub fn press_at(tab: BrowserTab, x: F64, y: F64) {
  point_to(tab, x, y)
  tab.pointer_down()
  tab.pointer_up()
}

// Presses at one spot and lets go at another. Both are on the plan as it's drawn beforehand, since
// the press may redraw it. The end slips east, by a number of pixels.
pub fn drag(
  tab: BrowserTab,
  from: (F64, F64),
  to: (F64, F64),
  is_finger: Bool = false,
  slip: F64 = 0.0,
) {
  (x, y) = pixel_in_page(tab, to.0, to.1)
  if is_finger {
    touch_at(tab, from.0, from.1)
    tab.finger_move(css("html"), x + slip, y)
    tab.finger_up()
  } else {
    point_to(tab, from.0, from.1)
    tab.pointer_down()
    tab.point_at(css("html"), x + slip, y)
    tab.pointer_up()
  }
}

fn pixel_in_page(tab: BrowserTab, x: F64, y: F64) -> (F64, F64) {
  (page, box) = (tab.bounding_box(css("html")), tab.bounding_box(css("#plan")))
  view_box = tab.attribute(css("#plan"), "viewBox") else panic("the plan has a viewBox")
  [left, top, width, height] =
    view_box.words().list().filter_map(it => it.to_float()) else panic("a viewBox has four numbers")
  scale = min(box.width / width, box.height / height)
  (
    box.x - page.x + box.width / 2.0 + (x * 100.0 - left - width / 2.0) * scale,
    box.y - page.y + box.height / 2.0 + (y * 100.0 - top - height / 2.0) * scale,
  )
}

// The mouse's button is left down.
pub fn start_drag(tab: BrowserTab, from: (F64, F64), to: (F64, F64)) {
  point_to(tab, from.0, from.1)
  tab.pointer_down()
  point_to(tab, to.0, to.1)
}

pub fn touch_at(tab: BrowserTab, x: F64, y: F64) {
  tab.finger_down(css("#plan"), x * 100.0, y * 100.0)
}

// The finger slips east, by a number of pixels.
pub fn tap_at(tab: BrowserTab, x: F64, y: F64, held: Duration = 0ms, slip: F64 = 0.0) {
  metre = pixels_in_metre(tab)
  touch_at(tab, x, y)
  wait(held)
  if slip != 0.0 { slide_to(tab, x + slip / metre, y) }
  tab.finger_up()
}

pub fn slide_to(tab: BrowserTab, x: F64, y: F64) {
  tab.finger_move(css("#plan"), x * 100.0, y * 100.0)
}

pub fn pixels_in_metre(tab: BrowserTab) -> F64 {
  tab.bounding_boxes(css(".floor"))[0].width / F64(saved_plan(tab).house.rooms[0].rect.width())
}
