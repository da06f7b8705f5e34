// The short notice for radio and text messages.
import ./district { District }
import ./edition { Edition, own_level }
import ./group { Group }
import ./record { Rating }
import ./subset { Subset }
import ./survey { Survey }

// A district's level by this month's figures, and the one in force. They differ only if it's kept.
data Standing { name: Text, own: Rating, in_force: Rating }

fn Standing.new(district: District, group: Group, subset: Subset, edition: Edition?) -> Standing {
  own = own_level(district.status(group, subset))
  in_force = edition?.ruling(district, group, subset).level else own
  Standing { name: district.name, own, in_force }
}

// The lines that name districts, in order. Without the last two, the closing line would pass off
// districts with too few figures as normal.
table Line    | level: Rating | title: Str {
  emergency   | :emergency    | "Emergency"
  warning     | :warning      | "Warning"
  watch       | :watch        | "Watch"
  unconfirmed | :unconfirmed  | "Rainfall unconfirmed"
  unknown     | :unknown      | "Rainfall unknown"
}

// How this line names the district, if it does.
fn Line.mention(self, district: Standing) -> Text? {
  if @level == district.in_force {
    is_kept = district.in_force != district.own
    return if is_kept { "{district.name} (kept in force)" } else { district.name }
  }

  // A district with no included report is marked unknown even while a dry level is kept for it.
  if self == :unknown and district.own == :unknown { district.name } else { none }
}

// It's none if the line has nobody to name.
fn Line.text(self, districts: [Standing]) -> Text? {
  names = districts.filter_map(district => @mention(district))
  if names.is_empty() { none } else { "{@title}: {names.join(", ")}." }
}

fn closing_line(districts: [Standing]) -> Text? {
  if not districts.any(district => district.in_force == :normal) { return none }
  if districts.all(district => district.in_force == :normal) {
    "Rainfall was normal everywhere."
  } else {
    "Rainfall was normal everywhere else."
  }
}

pub fn text(survey: Survey, subset: Subset, edition: Edition?) -> Text {
  districts = survey.districts.map(district => Standing(district, survey.group(), subset, edition))
  var lines: List<Text> = [
    if survey.month is some(month) { "Drought notice for {month}" } else { "Drought notice" },
  ]
  lines.append(Line.all.filter_map(line => line.text(districts)))
  if closing_line(districts) is some(closing) { lines.push(closing) }
  lines.join("\n")
}
