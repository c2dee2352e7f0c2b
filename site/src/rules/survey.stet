// How breezy each room is, in every wind and door arrangement.
import ./airflow { airflow }
import ./house { Room }
import ./parts { Arrangement }
import ./plan { Plan }

// These are rules of thumb, in air changes an hour. Cooling people takes far more air than keeping
// a room fresh does.
pub const stuffy_below = 10
pub const breezy_from = 30

const ceiling_millimetres = 2700

pub table Rating | label: Str {
  stuffy         | "Stuffy"
  some_air       | "Some air"
  breezy         | "Breezy"
}

pub fn Rating.of(changes: Int) -> Rating {
  if changes < stuffy_below { :stuffy } else if changes < breezy_from { :some_air } else { :breezy }
}

// A wind, by its place in the plan's list, with the doors arranged one way.
pub data Occasion { wind: Size, arrangement: Arrangement }

// `litres` enter the room each second, which replaces its air `changes` times an hour.
pub data Reading { occasion: Occasion, room: Size, litres: Int, changes: Int }

pub fn Reading.rating(self) -> Rating { Rating.of(@changes) }

// A reading counts by how often its wind blows, and by how much that room is used at that time.
pub fn Reading.weight(self, plan: Plan) -> Int {
  time = @occasion.arrangement
  plan.winds[@occasion.wind].frequency(time).weight * plan.house.rooms[@room].kind.weight(time)
}

pub data Survey { readings: List<Reading> }

pub fn survey(plan: Plan) -> Survey {
  // Every room gets exactly one result for each wind and door arrangement, and there are no others.
  claim every occasion: Occasion, room: Size {
    result.readings.count(it => it.occasion == occasion and it.room == room)
      == if occasion.wind < plan.winds.size and room < plan.house.rooms.size { 1 } else { 0 }
  }

  // Each is the air that enters that room in that wind, with the doors that way.
  claim every reading in result.readings { is_from_airflow(plan, reading) }

  // Its air changes are that air in an hour, over the room's 2.7 m of height, rounded down.
  claim every reading in result.readings { is_per_hour(plan, reading) }

  // These two let `alike_plans_survey_alike` compare surveys a wind at a time.
  claim result.readings == range_list(0, plan.winds.size).flat_map(wind => read_wind(plan, wind))
  claim every wind in 0..plan.winds.size { read_wind(plan, wind) returns _ }

  var readings = List<Reading>()
  for wind in 0..plan.winds.size { readings.append(read_wind(plan, wind)) }

  Survey { readings }
}

spec fn is_from_airflow(plan: Plan, reading: Reading) -> Bool {
  wind = plan.winds.get(reading.occasion.wind) else return false
  reading.litres == airflow(plan, wind, reading.occasion.arrangement).entering(:room(reading.room))
}

spec fn is_per_hour(plan: Plan, reading: Reading) -> Bool {
  rect = plan.house.rooms.get(reading.room)?.rect else return false
  volume = (rect.right - rect.left) * (rect.bottom - rect.top) * 2700
  reading.changes == reading.litres * 3600 / volume
}

fn read_wind(plan: Plan, wind: Size) -> List<Reading> {
  read_rooms(plan, Occasion { wind, arrangement: :day })
    + read_rooms(plan, Occasion { wind, arrangement: :night })
}

fn read_rooms(plan: Plan, occasion: Occasion) -> List<Reading> {
  claim every other: Occasion, room: Size {
    result.count(it => it.occasion == other and it.room == room)
      == if other == occasion and room < plan.house.rooms.size { 1 } else { 0 }
  }

  claim every reading in result {
    is_from_airflow(plan, reading) and is_per_hour(plan, reading)
  }

  // These three let `alike_plans_read_alike` compare the lists a room at a time.
  claim airflow(plan, plan.winds[occasion.wind], occasion.arrangement) returns _
  claim result.size == plan.house.rooms.size
  claim every index, reading in result { reading.occasion == occasion and reading.room == index }

  air = airflow(plan, plan.winds[occasion.wind], occasion.arrangement)
  var readings = List<Reading>()
  for index, room in plan.house.rooms {
    litres = air.entering(:room(index))
    readings.push(Reading { occasion, room: index, litres, changes: air_changes(room, litres) })
  }

  readings
}

// This takes one calculation, where a survey takes two for each wind.
pub fn is_stuffy_in(plan: Plan, occasion: Occasion, room: Size) -> Bool {
  require occasion.wind < plan.winds.size and room < plan.house.rooms.size
  claim every other: Plan {
    if result and are_alike(plan, other) and survey(other) returns results {
      results.is_stuffy(occasion, room)
    }
  }

  air = airflow(plan, plan.winds[occasion.wind], occasion.arrangement)
  prove every other: Plan {
    if are_alike(plan, other) and survey(other) returns results {
      any it in results.readings {
        it.occasion == occasion and it.room == room and it.litres == air.entering(:room(room))
      }
    }
  } by {
    if are_alike(plan, other) and survey(other) returns results {
      prove results.readings.count(it => it.occasion == occasion and it.room == room) == 1
      airflow.alike_plans_blow_alike(plan, other, plan.winds[occasion.wind], occasion.arrangement)
    }
  }

  air_changes(plan.house.rooms[room], air.entering(:room(room))) < stuffy_below
}

// The plans have the same winds, and none of those can tell them apart.
pub spec fn are_alike(one: Plan, other: Plan) -> Bool {
  one.winds == other.winds and every wind in one.winds { airflow.are_alike(one, other, wind) }
}

// A square metre of floor has a litre of air for each millimetre of height. This rounds down.
fn air_changes(room: Room, litres: Int) -> Int {
  litres * 3600 / (room.rect.area() * ceiling_millimetres)
}

pub fn Survey.reading(self, occasion: Occasion, room: Size) -> Reading {
  claim @readings.has(result) and result.occasion == occasion and result.room == room

  @readings.first_where(it => it.occasion == occasion and it.room == room)
    else panic("the survey has no such wind or room")
}

pub fn Survey.is_stuffy(self, occasion: Occasion, room: Size) -> Bool {
  @readings.any(it => it.occasion == occasion and it.room == room and it.changes < stuffy_below)
}

pub fn Survey.stuffy_rooms(self, occasion: Occasion) -> List<Size> {
  claim every room: Size {
    result.has(room) == any it in @readings {
      it.occasion == occasion and it.room == room and it.changes < stuffy_below
    }
  }

  @readings.filter(it => it.occasion == occasion and it.rating() == :stuffy).map(it => it.room)
}

// How well the house catches the summer's winds, from 0 to 100.
pub data Score { hundredths: Int }

pub fn Score.points(self) -> Int { @hundredths / 100 }

pub fn Survey.score(self, plan: Plan) -> Score {
  possible = @readings.sum(it => it.weight(plan))
  Score { hundredths: if possible == 0 { 0 } else { @earned(plan) * 100 / possible } }
}

// The score before it's divided and rounded, for comparing plans with the same rooms and winds.
pub fn Survey.earned(self, plan: Plan) -> Int {
  @readings.sum(it => it.weight(plan) * comfort(it.changes))
}

// Moving an opening to a place that every wind treats alike changes no result.
pub proof fn alike_plans_survey_alike(one: Plan, other: Plan) {
  require one.winds == other.winds
    and every wind in one.winds { airflow.are_alike(one, other, wind) }
  claim if survey(one) returns found and survey(other) returns twin { found == twin }

  prove every wind in 0..one.winds.size {
    if read_wind(one, wind) returns a and read_wind(other, wind) returns b { a == b }
  } by {
    alike_plans_read_alike(one, other, Occasion { wind, arrangement: :day })
    alike_plans_read_alike(one, other, Occasion { wind, arrangement: :night })
  }
}

proof fn alike_plans_read_alike(one: Plan, other: Plan, occasion: Occasion) {
  require one.winds == other.winds and occasion.wind < one.winds.size
  require airflow.are_alike(one, other, one.winds[occasion.wind])
  claim if read_rooms(one, occasion) returns found and read_rooms(other, occasion) returns twin {
    found == twin
  }

  airflow.alike_plans_blow_alike(one, other, one.winds[occasion.wind], occasion.arrangement)
}

// A room earns 60 points on its way out of being stuffy, and 40 more on its way to being breezy.
// So air for a stuffy room counts most, and a gale in one room can't make up for another.
pub fn comfort(changes: Int) -> Int {
  claim if changes >= 0 { 0 <= result <= 100 }
  claim (result == 100) == (changes >= breezy_from)

  60 * min(changes, stuffy_below) / stuffy_below
    + 40 * (changes.clamp(stuffy_below, breezy_from) - stuffy_below) / (breezy_from - stuffy_below)
}
