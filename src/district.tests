import ./helpers { four }
import ./message { Report }

// The first and third offices measure it, as their first and second figures.
const karoo = District {
  name: "Karoo",
  normal: 100,
  gauges: [Gauge { office: 0, position: 0 }, Gauge { office: 2, position: 1 }],
}

fn report(figures: [Millimeters]) -> Report? { Report { figures } }

fn status_with(first: Report?, third: Report?) -> Status {
  karoo.status(four, Subset { reports: [first, report([0, 0]), third, report([0, 0])] })
}

fn level_at(rainfall: Millimeters) -> MeasuredLevel? {
  :measured(level, _) = status_with(report([rainfall]), report([0, rainfall])) else return none
  level
}

test level_at {
  0    => :emergency
  24.9 => :emergency
  25   => :warning
  49.9 => :warning
  50   => :watch
  74.9 => :watch
  75   => :normal
  900  => :normal
}

test "one figure is enough for a drought, however many offices there are" {
  group = Group { size: each(4, 7, 100) }
  rainfall: Millimeters = each(0, 24.9, 25, 49.9, 50, 74.9)
  level = level_at(rainfall) else panic("two figures give a level")
  expect karoo.status(group, Subset { reports: [report([rainfall])] })
    == :measured(level, Reading { office: 0, rainfall })
}

test "one figure isn't enough for normal, even beside an included report that lacks its own" {
  rainfall: Millimeters = each(75, 900)
  expect status_with(report([rainfall]), each(none, report([100])))
    == :unconfirmed(1, Reading { office: 0, rainfall })
}

test "a district is unknown if its offices are left out, whatever the others say" {
  expect status_with(none, none) == :unknown
  expect District { ..karoo, gauges: [] }.status(four, Subset { reports: [report([99])] })
    == :unknown
}

test "a report that lacks the district's figure doesn't cover it" {
  expect status_with(report([]), report([100])) == :unknown
}

test "the driest figure counts, and in a tie, the first" {
  expect status_with(report([100]), report([0, 30]))
    == :measured(:warning, Reading { office: 2, rainfall: 30 })
  expect status_with(report([30]), report([0, 100]))
    == :measured(:warning, Reading { office: 0, rainfall: 30 })
  expect status_with(report([80]), report([0, 80]))
    == :measured(:normal, Reading { office: 0, rainfall: 80 })
}

test "the largest figure doesn't overflow" {
  district = District { ..karoo, normal: 0.1 }
  expect district.percent_of_normal(Millimeters.units(Int.max_value()))
    == i128(Int.max_value()) * 100
}
