// Steps for page tests, with places given in metres on the plan.
import json
import test_tabs { BrowserTab, css, open_blank_tab }
import ./rules/helpers { plan_of, two_rooms }
import ./rules/plan { Plan }

pub fn open_with(start: Plan) -> BrowserTab {
  tab = open_blank_tab()
  tab.resize(1280, 860)
  tab.store(:local, "plan", json.encode(start))
  tab.visit("/")
  tab
}

// The rules' tests work out this house's flows by hand.
pub fn open_two_rooms() -> BrowserTab { open_with(plan_of(two_rooms())) }

pub fn saved_plan(tab: BrowserTab) -> Plan {
  json.try_decode<Plan>(tab.stored(:local, "plan") else "") else panic("no plan is saved")
}

pub fn results(tab: BrowserTab) -> List<Text> { tab.texts(css(".room-result")) }

pub fn point_to(tab: BrowserTab, x: F64, y: F64) {
  tab.point_at(css("#plan"), x * 100.0, y * 100.0)
}

pub fn press_at(tab: BrowserTab, x: F64, y: F64) { drag(tab, (x, y), (x, y)) }

pub fn drag(tab: BrowserTab, from: (F64, F64), to: (F64, F64)) {
  start_drag(tab, from, to)
  tab.pointer_up()
}

pub fn start_drag(tab: BrowserTab, from: (F64, F64), to: (F64, F64)) {
  point_to(tab, from.0, from.1)
  tab.pointer_down()
  point_to(tab, to.0, to.1)
}
