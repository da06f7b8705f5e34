// The input file: the districts, and what each office measured in its own.
import json { Json }
import time { YearMonth }
import ./district { District, Gauge, NormalRainfall }
import ./group { Group, OfficeId, min_offices }
import ./invalid { Invalid, explain }
import ./message { Millimeters, Report }
import ./names { check_names, check_office_names }

data SurveyFile {
  month: YearMonth?,
  normal_mm: Map<Text, NormalRainfall>,
  offices: Map<Text, Map<Text, Millimeters>>,
}

SurveyFile is Json { null_is_none = false }

// `districts` has a position in the survey's list for each figure in the report.
pub data Filing { name: Text, districts: List<Size>, report: Report }

pub type Survey {
  pub readonly month: YearMonth?,
  pub readonly districts: List<District>,
  pub readonly offices: List<Filing>,
}
  // A district's gauges are exactly the figures that were filed for it.
  claim gauges_are_filed(@districts, @offices) and filings_are_gauged(@districts, @offices)

  // No office has two figures for one district, so none can confirm itself.
  claim every district in @districts { is_by_office(district.gauges) }
  claim @offices.size >= min_offices

  // A record knows districts only by their names.
  claim every j, later in @districts {
    every i in 0..j { @districts[i].name != later.name }
  }

pub spec fn is_by_office(gauges: [Gauge]) -> Bool {
  every j, later in gauges {
    every i in 0..j { gauges[i].office < later.office }
  }
}

spec fn gauges_are_filed(districts: [District], offices: [Filing]) -> Bool {
  every at, district in districts {
    every gauge in district.gauges {
      gauge.office < offices.size and offices[gauge.office].districts.get(gauge.position) == at
    }
  }
}

spec fn filings_are_gauged(districts: [District], offices: [Filing]) -> Bool {
  every office, filing in offices {
    every position, at in filing.districts {
      at < districts.size and districts[at].gauges.has(Gauge { office, position })
    }
  }
}

// Whether the survey has the file's month, its districts and offices in order, and nothing else.
spec fn Survey.is_from(self, file: SurveyFile) -> Bool {
  @month == file.month
    and has_normals(@districts, file.normal_mm)
    and @offices.size == file.offices.size
    and every office, entry in file.offices.entry_list() {
      @offices[office].name == entry.key
        and has_figures(@offices[office], entry.value, file.normal_mm.keys())
    }
}

spec fn has_normals(districts: [District], normals: Map<Text, NormalRainfall>) -> Bool {
  districts.size == normals.size and every at, entry in normals.entry_list() {
    districts[at].name == entry.key and districts[at].normal == entry.value
  }
}

// Whether the filing has these figures, each under the district that the file names for it.
spec fn has_figures(filing: Filing, figures: Map<Text, Millimeters>, names: [Text]) -> Bool {
  filing.districts.size == figures.size
    and filing.report.figures == figures.values()
    and every position, entry in figures.entry_list() {
      names.get(filing.districts[position]) == entry.key
    }
}

proof fn no_district_is_filed_twice(
  filing: Filing,
  figures: Map<Text, Millimeters>,
  names: [Text],
) {
  require has_figures(filing, figures, names)
  claim every position, at in filing.districts {
    every earlier in 0..position { filing.districts[earlier] != at }
  }
}

pub fn Survey.parse(source: [u8]) -> Survey {
  claim if succeeds {
    json.decode_strict<SurveyFile>(source) returns file and result.is_from(file)
  }

  file = json.decode_strict<SurveyFile>(source) catch e { fail explain(e, "the survey") }
  Survey.from_file(file)
}

fn Survey.from_file(file: SurveyFile) -> Survey {
  claim if succeeds { result.is_from(file) }

  if file.offices.size < min_offices {
    fail Invalid {
      reason: "it takes {min_offices} offices to outvote a faulty one, and this has {file.offices.size}",
    }
  }

  check_names(file.normal_mm.keys())
  check_office_names(file.offices.keys())

  var districts = List<District>(), positions = Map<Text, Size>()
  for name, normal in file.normal_mm {
    invariant every known, at in positions { file.normal_mm.keys().get(at) == known }

    positions[name] = districts.size
    districts.push(District { name, normal, gauges: [] })
  }

  var offices = List<Filing>()
  for name, figures in file.offices {
    invariant gauges_are_filed(districts, offices) and filings_are_gauged(districts, offices)
    invariant every district in districts { is_by_office(district.gauges) }
    invariant every office, filing in offices {
      has_figures(filing, file.offices.entry_list()[office].value, file.normal_mm.keys())
    }

    filing = Filing(name, figures, positions)
    proof no_district_is_filed_twice(filing, figures, file.normal_mm.keys())
    for position, at in filing.districts {
      invariant has_normals(districts, file.normal_mm)
      invariant every district in districts { is_by_office(district.gauges) }
      invariant every later in position..filing.districts.size {
        every gauge in districts[filing.districts[later]].gauges { gauge.office < offices.size }
      }

      districts[at].gauges.push(Gauge { office: offices.size, position })
    }

    offices.push(filing)
  }

  Survey { month: file.month, districts, offices }
}

// `positions` says where each district is in the survey's list.
fn Filing.new(name: Str, figures: Map<Text, Millimeters>, positions: Map<Text, Size>) -> Filing {
  claim fails == any district, _ in figures { not positions.has(district) }
  claim if succeeds {
    result.name == name
      and result.report.figures == figures.values()
      and result.districts.size == figures.size
      and every position, entry in figures.entry_list() {
        positions.get(entry.key) == result.districts[position]
      }
  }

  var districts = List<Size>()
  for district, _ in figures {
    at = positions.get(district)
      else fail Invalid { reason: "{name} reports on \"{district}\", which isn't in normal_mm" }

    districts.push(at)
  }

  Filing { name, districts, report: Report { figures: figures.values() } }
}

pub fn Survey.group(self) -> Group { Group { size: @offices.size } }

pub fn Survey.find_office(self, name: Str) -> OfficeId? {
  try @offices.find_where(office => office.name == name)
}
