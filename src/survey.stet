// The input file: the districts, and what each office measured in its own.
import json { Json }
import unicode
import ./district { District, Gauge, NormalRainfall }
import ./group { OfficeId, min_offices }
import ./message { Millimeters, Report }

data SurveyFile is Json {
  normal_mm: Map<Text, NormalRainfall>,
  offices: Map<Text, Map<Text, Millimeters>>,
}

// `districts` has a position in the survey's list for each figure in the report.
pub data Filing { name: Text, districts: List<Size>, report: Report }

pub data Survey { districts: List<District>, offices: List<Filing> }

pub data Invalid { reason: Text }

pub fn Survey.parse(source: [u8]) -> Survey {
  file = json.decode_strict<SurveyFile>(source) catch e { fail explain(e) }
  if file.offices.size < min_offices {
    fail Invalid {
      reason: "it takes {min_offices} offices to outvote a faulty one, and this has {file.offices.size}",
    }
  }

  var districts = List<District>(), positions = Map<Text, Size>()
  for name, normal in file.normal_mm {
    check_name(name)
    positions[name] = districts.size
    districts.push(District { name, normal, gauges: [] })
  }

  var offices = List<Filing>()
  for name, figures in file.offices {
    check_name(name)
    var filing = Filing { name, districts: [], report: Report { figures: figures.values() } }
    for district_name, _ in figures {
      at = positions.get(district_name) else fail Invalid {
        reason: "{name} reports on \"{district_name}\", which isn't in normal_mm",
      }

      districts[at].gauges.push(Gauge { office: offices.size, position: filing.districts.size })
      filing.districts.push(at)
    }

    offices.push(filing)
  }

  Survey { districts, offices }
}

// The error's own text hides the names in its path, which are what the user needs.
fn explain(problem: json.Error) -> Invalid {
  Invalid {
    reason: if problem.path.is_empty() {
      "the survey {problem}"
    } else {
      "{problem.path} {problem.reason}"
    },
  }
}

// A name with a line break in it could pass for a line of the bulletin.
fn check_name(name: Str) {
  if unicode.trim(name).is_empty() or name.chars.any(c => c.is_unsafe_to_print()) {
    fail Invalid { reason: "the name {json.quote(name)} is blank or has a control character" }
  }
}

pub fn Survey.find_office(self, name: Str) -> OfficeId? {
  try @offices.find_where(office => office.name == name)
}

// The false version of a report, which hides each shortfall and invents one everywhere else.
pub fn Survey.forgery(self, filing: Filing) -> Report {
  var figures = List<Millimeters>()
  for position, rainfall in filing.report.figures {
    normal = @districts[filing.districts[position]].normal
    figures.push(if rainfall < normal { normal } else { 0 })
  }

  Report { figures }
}
