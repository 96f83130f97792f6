const monday: Day = 4  // January 5, 1970

fn diary_with(stops: Size, collections: Size) -> Diary {
  Diary {
    crew: Crew { week: Map.of_pairs([(Weekday.mon, Capacity { stops: 3, collections: 1 })]) },
    booked: Map.of_pairs([(monday, Workload { stops, collections })]),
  }
}

test "a visit needs a stop, and a collection needs room of its own" {
  expect diary_with(2, 0).obstacle(monday, true) is none
  expect diary_with(2, 1).obstacle(monday, false) is none
  expect diary_with(2, 1).obstacle(monday, true) == :collections_full
  expect diary_with(3, 0).obstacle(monday, false) == :crew_full
  expect diary_with(3, 0).obstacle(monday + 1, false) == :crew_off
  expect diary_with(3, 0).obstacle(monday + 7, false) is none
}

test "a date's own capacity replaces the week's, even if more than that is booked" {
  var diary = diary_with(2, 0)
  diary.crew.dates[date_of(monday)] = Capacity { stops: 1, collections: 1 }
  diary.crew.dates[date_of(monday + 1)] = Capacity { stops: 1, collections: 1 }
  diary.crew.dates[date_of(monday + 7)] = day_off
  expect diary.obstacle(monday, false) == :crew_full
  expect diary.obstacle(monday + 1, true) is none
  expect diary.obstacle(monday + 7, false) == :crew_off
}
