import ./idea_search
import ./survey { survey }

// Each room's air changes an hour, for each wind by day and then at night.
fn figures(sample: Sample) -> List<Text> {
  plan = sample.plan()
  changes = survey(plan).readings.map(it => "{it.changes}")
  List.filled_by(2 * plan.winds.size, row => {
    changes[row * plan.house.rooms.size..(row + 1) * plan.house.rooms.size].join(" ")
  })
}

fn idea_scores(sample: Sample) -> List<Int> {
  idea_search.ideas(sample.plan()).map(it => it.score.hundredths)
}

test "the three-bedroom house gets the results that it always has" {
  expect figures(:three_bedroom) == [
    "39 39 18 18 36 140 0 95",
    "15 38 0 0 0 0 0 0",
    "6 4 2 2 32 48 0 15",
    "0 0 0 0 0 0 0 0",
    "54 54 24 24 50 193 0 131",
    "21 52 0 0 0 0 0 0",
  ]

  expect idea_scores(:three_bedroom) == [5494, 5180, 4761, 4280]
}

test "the breezeway house gets the results that it always has" {
  expect figures(:breezeway) == [
    "30 79 0 53 69", "30 79 0 38 0", "8 7 0 32 24", "8 7 0 24 0", "74 74 0 73 42", "74 74 0 53 0",
  ]
  expect idea_scores(:breezeway) == [7854, 7744, 7272, 6988]
}
