// What the agreed reports say about a district.
import ./group { Group, OfficeId }
import ./level { Level, MeasuredLevel }
import ./message { Millimeters }
import ./subset { Subset }

pub type NormalRainfall = Millimeters where it > 0

// Where a figure for a district is found: in which office's report, and at which position.
pub data Gauge { office: OfficeId, position: Size }

pub data District { name: Text, normal: NormalRainfall, gauges: List<Gauge> }

pub data Reading { office: OfficeId, rainfall: Millimeters }

// An unknown or unconfirmed district has a case of its own, so it can't pass for a measured one.
pub type Status =
  | unknown
  | unconfirmed(figure_count: Size, Reading)
  | measured(MeasuredLevel, Reading)

// The level that this month's figures give by themselves.
pub fn Status.level(self) -> Level {
  claim (result == :unknown) == (self is :unknown)
  claim (result == :unconfirmed) == (self is :unconfirmed(_, _))
  claim if self is :measured(level, _) { result == level }

  match self {
    :unknown => :unknown
    :unconfirmed(_, _) => :unconfirmed
    :measured(level, _) => level
  }
}

// How many agreed figures it takes to call a district normal, or to ease its level: enough to
// include an honest one.
pub fn figures_needed(group: Group) -> Size { group.max_faulty() + 1 }

spec fn is_level_of(level: Level, rainfall: Int, normal: Int) -> Bool {
  match level {
    :emergency => 4 * rainfall < normal
    :warning => normal <= 4 * rainfall < 2 * normal
    :watch => 2 * normal <= 4 * rainfall < 3 * normal
    :normal => 3 * normal <= 4 * rainfall
    :unconfirmed | :unknown => false
  }
}

spec fn District.has_driest(self, subset: Subset, reading: Reading) -> Bool {
  (any gauge in @gauges {
    gauge.office == reading.office and figure(subset, gauge) == reading.rainfall
  })
    and every gauge in @gauges {
      if figure(subset, gauge) is some(rainfall) { reading.rainfall <= rainfall }
    }
}

// The driest figure counts, so a faulty office can't hide a drought that another one reports.
pub fn District.status(self, group: Group, subset: Subset) -> Status {
  // A district with no included report is unknown.
  claim if @gauges.all(gauge => not subset.includes(gauge.office)) { result == :unknown }
  claim (result == :unknown) == every gauge in @gauges { figure(subset, gauge) is none }

  // The figure that's shown is the driest agreed one, and the level is its level.
  claim if result is :measured(level, reading) {
    is_level_of(level, reading.rainfall.units, @normal.units) and @has_driest(subset, reading)
  }

  // A district that would be normal is unconfirmed unless it has more than f figures.
  spec agreed = @gauges.count(gauge => figure(subset, gauge) is not none)
  claim if result is :measured(:normal, _) { agreed > (group.size - 1) / 3 }
  claim if result is :unconfirmed(count, reading) {
    count == agreed
      and agreed <= (group.size - 1) / 3
      and is_level_of(:normal, reading.rainfall.units, @normal.units)
      and @has_driest(subset, reading)
  }

  // The harm: a district is never called normal if any agreed figure for it is under 75% of normal.
  claim if result is :measured(:normal, _) {
    every gauge in @gauges {
      if figure(subset, gauge) is some(rainfall) { 4 * rainfall.units >= 3 * @normal.units }
    }
  }

  var driest: Reading? = none
  for gauge in @gauges {
    rainfall = figure(subset, gauge) else continue
    if driest is some(reading) and reading.rainfall <= rainfall { continue }
    driest = Reading { office: gauge.office, rainfall }
  }

  reading = driest else return :unknown
  level = level_for(@percent_of_normal(reading.rainfall))
  figure_count = @figure_count(subset)
  if level == :normal and figure_count < figures_needed(group) {
    return :unconfirmed(figure_count, reading)
  }

  :measured(level, reading)
}

pub fn District.figure_count(self, subset: Subset) -> Size {
  @gauges.count(gauge => figure(subset, gauge) is not none)
}

// Whether an office that measures it has its report left out.
pub fn District.lacks_a_report(self, subset: Subset) -> Bool {
  @gauges.any(gauge => subset.reports.get(gauge.office) is not some(some(_)))
}

// It's none if the report is left out, or if a faulty office made it too short.
pub fn figure(subset: Subset, gauge: Gauge) -> Millimeters? {
  claim if subset.reports.get(gauge.office) is some(some(report)) {
    result == report.figures.get(gauge.position)
  } else {
    result is none
  }

  report = try try subset.reports.get(gauge.office)
  try report.figures.get(gauge.position)
}

// Rounded down, so that 74.9% isn't shown, or judged, as 75%.
pub fn District.percent_of_normal(self, rainfall: Millimeters) -> i128 {
  i128(rainfall.units) * 100 / i128(@normal.units)
}

fn level_for(percent: i128) -> MeasuredLevel {
  if percent < 25 { return :emergency }
  if percent < 50 { return :warning }
  if percent < 75 { return :watch }
  :normal
}
