// Drawn outcomes of an agreement, and drawn years of them. They skip the network, so that tests can
// try many more lies than runs of the command would.
import random
import ./bulletin
import ./edition { Edition }
import ./message { Millimeters, Report }
import ./model { InForce, Past, Sample, Station, mildness }
import ./notice
import ./record { Record }
import ./subset { Subset }
import ./survey { Survey }

// What the offices might agree on, and the honest ones' real figures.
pub data Outcome { agreed: List<Station>, honest: List<Station> }

// Any f offices lie, in reports that may be cut short, and up to f of all the reports are left out.
pub fn Outcome.draw(edit rng: random.Rng, sample: Sample) -> Outcome {
  f = (sample.stations.size - 1) / 3
  liars = rng.sample(sample.stations, f)
  left_out = rng.sample(sample.stations, rng.between(0, f))
  var agreed = List<Station>()
  for station in sample.stations {
    if left_out.has(station) { continue }
    var version = station
    if liars.has(station) {
      version = sample.false_report(station)
      if rng.chance(0.3) { version.figures.truncate(rng.below(3)) }
    }

    agreed.push(version)
  }

  Outcome { agreed, honest: sample.stations.filter(station => not liars.has(station)) }
}

pub fn subset_of(sample: Sample, agreed: [Station]) -> Subset {
  var reports = List<Report?>()
  for station in sample.stations {
    version = agreed.first_where(each => each.name == station.name)
    reports.push(version.map(found => {
      Report { figures: found.figures.map(each => Millimeters.units(each.tenths)) }
    }))
  }

  Subset { reports }
}

// One month of a drawn year, with what the program printed and saved in the model's form.
pub data Issue {
  month: Text,
  sample: Sample,
  outcome: Outcome,
  past: Past,
  lines: List<Text>,
  brief: Text,
  levels: List<InForce>,
}

// Each month has new rainfall, liars and lifts, and follows on from the record saved before it.
pub fn draw_year(edit rng: random.Rng) -> List<Issue> {
  var sample = Sample.draw(edit rng, max_offices: 13), issues = List<Issue>()
  var last = Record.parse(`{"month": "2025-12", "districts": {}}`)
  for number in 1..=12 {
    month = "2026-{number.zero_pad(2)}"
    sample.redraw(edit rng)
    outcome = Outcome.draw(edit rng, sample)
    dry = levels_of(last).filter(each => mildness(each.level) < 3).map(each => each.district)
    lifts = rng.sample(dry, min(rng.below(3), dry.size))
    past = Past { month: "{last.month}", levels: levels_of(last), lifts }

    survey = Survey.parse(sample.json_for(month))
    subset = subset_of(sample, outcome.agreed)
    edition = Edition(survey, last, lifts)
    lines = model.columns_of(bulletin.text(survey, subset, edition) + "\n")
    brief = notice.text(survey, subset, edition)
    last = Record.parse(edition.record(survey, subset).encode())
    issues.push(Issue { month, sample, outcome, past, lines, brief, levels: levels_of(last) })
  }

  issues
}

fn levels_of(record: Record) -> List<InForce> {
  record.districts.map((district, entry) => {
    InForce { district, level: entry.level.name, since: "{entry.since}" }
  })
}
