pub fn march(day: Int) -> Date { Date.of(2027, 3, day) else panic("March has no such day") }

// The boat leaves km 400 on March 10, and makes 100 km a day.
pub fn purus(spare_days: SpareDays = 3) -> Trip {
  Trip {
    river: "Purus",
    port: "Beruri",
    turn_km: 400,
    leaves_on: march(10),
    km_per_day: 100,
    spare_days,
  }
}

test "the boat passes a place on the day that it has sailed that far" {
  expect purus().day_at(400, 0) == march(10)
  expect purus().day_at(301, 0) == march(10)
  expect purus().day_at(300, 0) == march(11)
  expect purus().day_at(0, 0) == march(14)
  expect purus().day_at(0, 3) == march(17)
}

test "the day changes at midnight in Manaus" {
  expect local_day(march(10).start_of_day() + 3h + 59m) == march(9)
  expect local_day(march(10).start_of_day() + 4h) == march(10)
}
