// Follows how one person's day was spent over four years, and looks ahead.

import composition { Basis, Composition, Contrast, Trend }

const minutes_in_a_day = 24 * 60

// The diary is kept to the half hour, so a zero means something less than a quarter of an hour.
fn day(year: Int, sleep: F64, work: F64, screens: F64, sport: F64) -> (F64, Composition) {
  hours = [("sleep", sleep), ("work", work), ("screens", screens), ("sport", sport)]
  (F64(year), Composition.replacing_zeros(hours, :amount(0.2), sample: "{year}"))
}

fn in_minutes(whole: Composition) -> Text {
  whole.round(minutes_in_a_day).map(((name, minutes)) => "{name} {minutes}").join(", ")
}

fn main() {
  diary = [
    day(2022, 8.5, 9.0, 4.5, 2.0),
    day(2023, 8.0, 9.5, 5.5, 1.0),
    day(2024, 8.0, 9.5, 6.0, 0.5),
    day(2025, 7.5, 10.0, 6.5, 0.0),
  ]

  average = composition.mean(diary.map(((_, whole)) => whole))
  Console.print("The average day: {average}")
  Console.print("While awake: {average.drop("sleep")}")

  // A straight line through the hours would give less than no sport from 2025 on.
  trend = Trend.fit(diary)
  forecast = trend.at(2027.0)
  Console.print("Minutes in 2027: {in_minutes(forecast)}")
  for replacement in forecast.replacements() { Console.print("  ({replacement})") }

  // Moving along one coordinate leaves the other contrasts as they were.
  basis = Basis(forecast.names(), [Contrast { numerator: ["sport"], denominator: ["screens"] }])
  var coordinates = basis.coordinates(forecast)
  Console.print("Sport against screens: {coordinates.values[0].to_fixed(2)}")
  coordinates.values[0] = -1.0
  Console.print("Minutes if that were -1: {in_minutes(basis.composition(coordinates))}")
}
