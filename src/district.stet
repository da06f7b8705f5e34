// What the agreed reports say about a district.
import ./group { OfficeId }
import ./message { Millimeters }
import ./subset { Subset }

pub type NormalRainfall = Millimeters where it > 0

// Where a figure for a district is found: in which office's report, and at which position.
pub data Gauge { office: OfficeId, position: Size }

pub data District { name: Text, normal: NormalRainfall, gauges: List<Gauge> }

pub type Level = normal | watch | warning | emergency

pub data Reading { office: OfficeId, rainfall: Millimeters }

// An unknown district has no level, so it can't be mistaken for a normal one.
pub type Status = unknown | measured(Level, Reading)

// The driest figure counts, so a faulty office can't hide a drought that another one reports.
pub fn District.status(self, subset: Subset) -> Status {
  var driest: Reading? = none
  for gauge in @gauges {
    rainfall = figure(subset, gauge) else continue
    if driest is some(reading) and reading.rainfall <= rainfall { continue }
    driest = Reading { office: gauge.office, rainfall }
  }

  reading = driest else return :unknown
  :measured(level(@percent_of_normal(reading.rainfall)), reading)
}

// It's none if the report is left out, or if a faulty office made it too short.
pub fn figure(subset: Subset, gauge: Gauge) -> Millimeters? {
  report = try try subset.reports.get(gauge.office)
  try report.figures.get(gauge.position)
}

// Rounded down, so that 74.9% isn't shown, or judged, as 75%.
pub fn District.percent_of_normal(self, rainfall: Millimeters) -> i128 {
  i128(rainfall.units) * 100 / i128(@normal.units)
}

fn level(percent: i128) -> Level {
  if percent < 25 { return :emergency }
  if percent < 50 { return :warning }
  if percent < 75 { return :watch }
  :normal
}
