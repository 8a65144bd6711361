import ./span { hours }

type Hour = Int where 0 <= it <= 8

test "the supply agrees with a flow for each hour" (changes: List<(Hour, Hour, Flow)>) {
  var supply = Supply {}, model: List<Flow?> = List.filled(8, none)
  for (from, until, flow) in changes {
    if from >= until { continue }
    supply.set(Period { span: hours(from, until), flow })
    for hour in from..until { model[hour] = flow }
  }

  for hour, expected in model {
    found = supply.during(hours(hour, hour + 1))
    expect found.size <= 1 and found.first()?.flow == expected
  }
}
