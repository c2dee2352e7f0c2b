import ../rules/airflow { airflow }
import ../rules/house { Opening }
import ../rules/testing/generators { Sketch }
import ../rules/testing/houses { plan_of, two_rooms, upright, westerly }
import ../rules/wind { Wind }

fn drawn(built: House, wind: Wind) -> List<Ribbon> {
  ribbons(built, airflow(plan_of(built), wind, :day).routes)
}

test "a ribbon runs through the middle of each opening, and its arrow points downwind" {
  ribbon = drawn(two_rooms(), westerly())[0]
  expect ribbon.line
    == "M115 350 L200 350 C380 350 420 350 600 350 C735 350 765 350 900 350 L985 350"
  expect ribbon.arrowhead == "M985 376 L1022 350 L985 324Z"

  backward = drawn(two_rooms(), Wind { ..westerly(), from: :east })[0]
  expect backward.line.starts_with("M985 350 ") and backward.arrowhead.contains(" L78 350 ")
}

test "two ribbons share an opening side by side, and the stronger is wider" {
  var house = two_rooms()
  house.add_opening(Opening { edge: upright(9, 4), kind: :louvres })
  both = drawn(house, westerly())
  expect both.map(ribbon => ribbon.width) == [34.0, 25.0]
  expect both[0].line.starts_with("M115 363 ") and both[1].line.starts_with("M115 333 ")
}

test "every route gets a ribbon, with a curve for each room that it crosses" (sketch: Sketch) {
  plan = sketch.build()
  routes = airflow(plan, sketch.wind, :day).routes
  expect ribbons(plan.house, routes).map(ribbon => ribbon.line.bytes.count(byte => byte == 'C'))
    == routes.map(route => route.crossings.size - 1)
}
