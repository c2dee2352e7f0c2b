// Getting past the plan with a finger, in windows that it would fill.
import random
import test_tabs { BrowserTab, css }
import ./drawing/geometry { Point, middle_of }
import ./helpers {
  drag, idea_scores, is_untouched_sample, open_panel, open_touch_screen, saved_plan, score,
  slide_to, touch_at,
}
import ./rules/samples { Sample }
import ./rules/testing/houses

with test_tabs

fn scrolled(tab: BrowserTab) -> F64 { -tab.bounding_box(css("html")).y }

fn scroll_to(tab: BrowserTab, y: F64) { tab.scroll_by(css("#stage"), 0.0, y - scrolled(tab)) }

// A phone on its side, with the plan's top at the top of the window.
fn open_on_plan(width: Int, height: Int) -> BrowserTab {
  tab = open_touch_screen(width, height)
  scroll_to(tab, tab.bounding_box(css("#plan")).y)
  tab
}

// Swipes up or down from a pixel of the window, and says how far the page scrolled.
fn swipe(tab: BrowserTab, x: F64, y: F64, down: F64) -> F64 {
  before = scrolled(tab)
  tab.finger_down(css("html"), x, before + y)
  tab.finger_move(css("html"), x, before + y + down)
  tab.finger_up()
  scrolled(tab) - before
}

fn is_in_sight(tab: BrowserTab, target: Str, height: Int) -> Bool {
  0.0 <= tab.bounding_box(target).y < F64(height - 20)
}

test "on a phone on its side, swipes from a floor reach the rest of the page and change nothing" {
  set_time_limit(120s)
  (width, height) = each((844, 390), (667, 375), (740, 360))
  tab = open_on_plan(width, height)
  start = scrolled(tab)
  drag(tab, (6.5, 5.5), (6.5, 3.0), is_finger: true)
  expect scrolled(tab) > start + 40.0

  // This runs down the living room and the kitchen, a metre clear of their openings.
  x = F64(width) * 0.29
  for target in [css(".tools"), css(".verdict"), css("#ideas")] {
    while not is_in_sight(tab, target, height) { expect swipe(tab, x, 300.0, -200.0) > 0.0 }
  }

  while not is_in_sight(tab, "Undo", height) { expect swipe(tab, x, 60.0, 250.0) < 0.0 }
  expect open_panel(tab) == "" and is_untouched_sample(tab)
}

test "a finger still drags openings, and draws, moves and resizes rooms, while the page stays put" {
  set_time_limit(120s)
  tab = open_on_plan(844, 390)
  start = scrolled(tab)
  drag(tab, (11.5, 2.0), (12.5, 2.0), is_finger: true)
  drag(tab, (3.0, 4.5), (3.0, 6.5), is_finger: true)
  openings = saved_plan(tab).house.openings
  expect openings[6].edge == houses.level(12, 2) and openings[2].edge == houses.upright(3, 6)
  expect scrolled(tab) == start and score(tab) == "39"

  tab.press_in("Rooms", "enter")
  scroll_to(tab, start)
  drag(tab, (0.5, 1.5), (1.5, 3.5), is_finger: true)
  drag(tab, (0.5, 2.5), (0.5, 1.5), is_finger: true)
  drag(tab, (2.0, 3.0), (2.0, 2.0), is_finger: true)
  rect = saved_plan(tab).house.rooms[8].rect
  expect (rect.left, rect.top, rect.right, rect.bottom) == (0, 0, 2, 2) and scrolled(tab) == start
}

test "with Private wall, a swipe from a wall only scrolls, and a tap marks it as the finger lifts" {
  set_time_limit(120s)
  tab = open_on_plan(844, 390)
  start = scrolled(tab)
  tab.press_in("Private wall", "enter")
  scroll_to(tab, start)
  drag(tab, (17.0, 4.5), (17.0, 2.5), is_finger: true)
  expect scrolled(tab) > start and is_untouched_sample(tab)

  touch_at(tab, 17.0, 4.5)
  expect is_untouched_sample(tab)
  tab.finger_up()
  expect saved_plan(tab).house.rooms[3].private_sides == [:left, :right]
  expect idea_scores(tab) == ["54", "47", "44", "42"]
}

test "with Move, a swipe in any direction from clear of the openings changes and opens nothing" {
  set_time_limit(120s)
  (width, height) = each((390, 664), (768, 954), (844, 390), (1180, 740))
  tab = open_touch_screen(width, height)
  openings = Sample.three_bedroom.plan().house.openings
  var rng = random.new(width)
  for _ in 0..12 {
    (x, y) = (3.5 + 13.0 * rng.float(), 1.0 + 6.0 * rng.float())
    from = Point { x, y }.scaled(100.0)
    if openings.any(it => middle_of(it.edge).distance_to(from) < 80.0) { continue }
    (across, down) = rng.choice([(0.0, -2.0), (0.0, 2.0), (-2.0, 0.0), (2.0, 0.0), (1.0, -2.0)])
      else panic("there are five ways")
    scroll_to(tab, 50.0)

    // A test's finger scrolls to a spot that's out of sight before it lands there.
    touch_at(tab, x, y)
    start = scrolled(tab)
    slide_to(tab, x + across, y + down)
    tab.finger_up()
    expect open_panel(tab) == "" and is_untouched_sample(tab)
    if down != 0.0 { expect (scrolled(tab) - start) * down < 0.0 }
  }
}

// The two long edges of a strip 44 pixels across that's beside, above or below the plan, and that a
// part's panel doesn't cover. Each is given by its middle.
fn free_strip(tab: BrowserTab, width: F64, height: F64) -> List<(F64, F64)> {
  plan = tab.bounding_box(css("#plan"))
  stage = tab.bounding_box(css("#stage"))
  is_covered = open_panel(tab) != "" and tab.bounding_box(css("#inspector")).x < plan.x
  foot = if is_covered { tab.bounding_box(css("#inspector")).y } else { height }
  (right, below) = (plan.x + plan.width, max(plan.y + plan.height, 0.0))
  if stage.x + stage.width - right >= 44.0 {
    return [(right + 1.0, foot / 2.0), (right + 43.0, foot / 2.0)]
  }

  if plan.y >= 44.0 {
    return [(width / 3.0, plan.y - 43.0), (width / 3.0, plan.y - 1.0)]
  }

  if foot - below >= 44.0 {
    return [(width / 3.0, below + 1.0), (width / 3.0, below + 43.0)]
  }

  []
}

test "with any tool, in any window and wherever it's scrolled to, a strip of 44 pixels scrolls" {
  set_time_limit(5m)
  (width, height) = each(
    (320, 540),
    (375, 553),
    (390, 664),
    (568, 320),
    (768, 954),
    (844, 390),
    (932, 430),
    (1024, 600),
  )
  tab = open_touch_screen(width, height)
  for tool in ["Move", "Door", "Private wall", "Rooms"] {
    tab.press_in(tool, "enter")
    if tool is "Door" | "Rooms" { tab.press_in("Room: Hall", "enter") }
    scroll_to(tab, 0.0)
    plan = tab.bounding_box(css("#plan"))
    for y in [plan.y - 43.0, plan.y, plan.y + plan.height / 3.0] {
      scroll_to(tab, y)
      edges = free_strip(tab, F64(width), F64(height))
      expect edges.size == 2
      for index, (from_x, from_y) in edges {
        scroll_to(tab, y)
        down = if index == 0 { 60.0 } else { -40.0 }
        expect swipe(tab, from_x, from_y, down) * down < 0.0
      }
    }
  }

  expect is_untouched_sample(tab)
}
