// Drawn surveys, and a plain model of the bulletin for them. It shares no code with the program: it
// looks figures up by name, and keeps rainfall in tenths of a millimeter.
import random

pub data Figure { district: Text, tenths: Int }

pub data Station { name: Text, figures: List<Figure> }

pub data Sample { normals: List<Figure>, stations: List<Station> }

// Offices list any of the districts, in any order. Figures are often tied, or beside a threshold.
pub fn Sample.draw(edit rng: random.Rng, max_offices: Int) -> Sample {
  var normals = List<Figure>()
  names: List<Text> = [
    "Hill", "hill", "Far Hill", "Vale", "Île", "normal", "unknown", "unconfirmed", "Hill, Vale",
    "Île,",
  ]
  for district in rng.sample(names, rng.below(names.size + 1)) {
    normals.push(Figure { district, tenths: rng.between(1, 2000) })
  }

  var stations = List<Station>()
  for office in 0..rng.between(4, max_offices) {
    var figures = List<Figure>()
    for normal in rng.sample(normals, rng.below(min(normals.size, 3) + 1)) {
      figures.push(Figure.draw(edit rng, normal))
    }

    stations.push(Station { name: "Office{office}", figures })
  }

  rng.shuffle(edit stations)
  Sample { normals, stations }
}

fn Figure.draw(edit rng: random.Rng, normal: Figure) -> Figure {
  tenths = normal.tenths * rng.below(6) / 4 + rng.between(-1, 1)
  Figure { ..normal, tenths: max(tenths, 0) }
}

fn Figure.mm(self) -> Text { "{@tenths / 10}.{@tenths % 10}" }

fn object(members: [Text]) -> Text { "\{{members.join(", ")}}" }

fn figures_json(figures: [Figure]) -> Text {
  object(figures.map(figure => "\"{figure.district}\": {figure.mm()}"))
}

pub fn Sample.json(self) -> Text {
  offices = @stations.map(station => "\"{station.name}\": {figures_json(station.figures)}")
  "\{\"normal_mm\": {figures_json(@normals)}, \"offices\": {object(offices)}}"
}

pub fn Sample.json_for(self, month: Str) -> Text { "\{\"month\": \"{month}\", {@json()[1..]}" }

// The same offices and districts in another month, with new rainfall.
pub fn Sample.redraw(edit self, edit rng: random.Rng) {
  for edit station in @stations {
    for edit figure in station.figures {
      normal =
        @normals.first_where(each => each.district == figure.district) else panic("it's drawn")
      figure = Figure.draw(edit rng, normal)
    }
  }
}

// The report that this office files when it lies.
pub fn Sample.false_report(self, station: Station) -> Station {
  figures = station.figures.map(figure => {
    normal = @normals.first_where(each => each.district == figure.district) else panic("it's drawn")
    Figure { ..figure, tenths: if figure.tenths < normal.tenths { normal.tenths } else { 0 } }
  })

  Station { ..station, figures }
}

// The bulletin's lines if these are the agreed reports, with "|" between the columns.
pub fn Sample.bulletin(self, agreed: [Station]) -> List<Text> {
  reports = agreed.map(station => {
    figures = station.figures.map(figure => "{figure.district} {figure.mm()} mm")
    "{station.name}|{if figures.is_empty() { "no figures" } else { figures.join(", ") }}"
  })

  left_out = @stations
    .map(station => station.name)
    .filter(name => { not agreed.any(station => station.name == name) })

  rows = @normals.map(normal => @district_row(normal, agreed))
  uncovered = rows.filter(row => row.contains("|unknown|"))
  normal = rows.filter(row => row.contains("|normal|"))
  unconfirmed = rows.filter(row => row.contains("|unconfirmed|"))
  warnings = rows.filter(row => not (uncovered.has(row) or normal.has(row) or unconfirmed.has(row)))
  section("Agreed reports ({agreed.size} of {@stations.size})", reports)
    + section("Reports left out", left_out)
    + section("District warnings", warnings)
    + section("Normal rainfall", normal)
    + section("Unconfirmed areas", unconfirmed)
    + section("Uncovered areas", uncovered)
}

pub fn Station.figure_for(self, district: Str) -> read Figure? {
  @figures.first_where(figure => figure.district == district)
}

fn Sample.district_row(self, normal: Figure, agreed: [Station]) -> Text {
  name = normal.district
  sources = @stations.filter(station => station.figure_for(name) is not none)
  if sources.is_empty() { return "{name}|unknown|no office measures it" }

  readings = agreed.filter_map(station => (copy try station.figure_for(name), copy station.name))
  (driest, source) = readings.min_by(reading => reading.0.tenths)
    else return "{name}|unknown|no agreed figure from {sources.map(each => each.name).join(" or ")}"

  level = ["emergency", "warning", "watch", "normal"][min(4 * driest.tenths / normal.tenths, 3)]
  shown = "{driest.mm()} mm, {100 * driest.tenths / normal.tenths}% of normal, from {source}"
  needed = @stations.size.ceil_div(3)  // Four to six offices need two, and seven to nine three.
  if level == "normal" and readings.size < needed {
    return "{name}|unconfirmed|{shown} ({readings.size} of the {needed} figures needed)"
  }

  "{name}|{level}|{shown}"
}

fn section(title: Str, rows: [Text]) -> List<Text> {
  var lines: List<Text> = [title]
  if rows.is_empty() { lines.push("none") }
  lines.extend(rows)
  lines.push("")
  lines
}

// One district in a record.
pub data InForce { district: Text, level: Text, since: Text }

// From 0 for an emergency, up to 3 for any level that isn't dry.
pub fn mildness(level: Str) -> Int { ["emergency", "warning", "watch"].find(level) else 3 }

// What a month follows on from.
pub data Past { month: Text, levels: List<InForce>, lifts: List<Text> }

pub data Sequel { lines: List<Text>, levels: List<InForce> }

// The bulletin's lines and its record, if it follows on from an earlier one.
pub fn Sample.sequel(self, agreed: [Station], month: Str, past: Past) -> Sequel {
  var levels = List<InForce>(), kept = List<Text>(), changes = List<Text>()
  for normal in @normals {
    district = normal.district
    own = @district_row(normal, agreed).split('|').map(cell => "{cell}")[1]
    was = past.levels.first_where(each => each.district == district)
      else InForce { district, level: "unknown", since: month }

    figures = agreed.count(station => station.figure_for(district) is not none)
    needed = @stations.size.ceil_div(3)
    easing = mildness(own) - mildness(was.level)
    is_held = easing > 0 and figures < needed
    if is_held and not past.lifts.has(district) {
      levels.push(was)
      shortfall = "{figures} of the {needed} figures needed to ease it"
      kept.push("{district}|{was.level}|since {was.since} ({shortfall})")
    } else if own == was.level {
      levels.push(was)
    } else {
      levels.push(InForce { district, level: own, since: month })
      word = if is_held { "lifted" } else { ["raised", "changed", "eased"][easing.sign() + 1] }
      changes.push("{district}|{word}|{was.level} to {own}")
    }
  }

  var lines: List<Text> = ["Bulletin for {month}", ""]
  for line in @bulletin(agreed) {
    if line == "Normal rainfall" { lines += section("Warnings kept in force", kept) }
    lines.push(line)
  }

  Sequel { lines: lines + section("Changes since {past.month}", changes), levels }
}

// The notice, boiled down from a bulletin's lines as it was by hand.
pub fn Sample.notice(self, bulletin: [Text]) -> List<Text> {
  month = bulletin[0].strip_prefix("Bulletin") else ""
  var lines: List<Text> = ["Drought notice{month}"], named = Set<Text>()
  for level in ["emergency", "warning", "watch", "unconfirmed", "unknown"] {
    var names = List<Text>()
    for district in @normals.map(normal => normal.district) {
      rows = bulletin.filter(line => line.starts_with("{district}|"))
      row = rows.first_where(each => each.starts_with("{district}|{level}|")) else continue
      named.add(district)
      if row.contains("|since ") {
        names.push("{in_a_notice(district)} (kept in force)")
      } else if level == "unknown" or not rows.any(each => each.contains("|since ")) {
        names.push(in_a_notice(district))
      }
    }

    title = ["Emergency", "Warning", "Watch", "Rainfall {level}"][mildness(level)]
    if not names.is_empty() { lines.push("{title}: {names.join(", ")}.") }
  }

  // An office that's left out has a line to itself.
  left_out = @stations.filter(station => bulletin.has(station.name))
  doubtful = @normals.map(normal => normal.district).filter(district => {
    not named.has(district) and left_out.any(station => station.figure_for(district) is not none)
  })

  if not doubtful.is_empty() {
    names = doubtful.map(district => in_a_notice(district))
    lines.push("Rainfall normal, but a report is missing: {names.join(", ")}.")
    named.extend(doubtful)
  }

  if named.size < @normals.size {
    lines.push("Rainfall was normal everywhere{if named.is_empty() { "" } else { " else" }}.")
  }

  lines
}

fn in_a_notice(name: Str) -> Text {
  quote = if name.count(",") > 0 { `"` } else { "" }
  "{quote}{name}{quote}"
}

// The names that a reader finds on a line of a notice, by splitting it at commas outside quotes.
pub fn names_on(line: Str) -> List<Text> {
  list = line.cut_text(": ").1 else return []
  var names: List<Text> = [""], is_quoted = false
  for c in list.trim_suffix(".").replace(" (kept in force)", "").chars {
    match c {
      '"' => is_quoted = not is_quoted
      ',' if not is_quoted => names.push("")
      else => names[names.size - 1].push_char(c)
    }
  }

  names.map(name => "{name.trim()}")
}

// Printed lines in the model's form.
pub fn columns_of(printed: Str) -> List<Text> {
  printed.lines().map(line => {
    line.split_text("  ").map(cell => cell.trim()).filter(cell => not cell.is_empty()).join("|")
  })
}
