// One month's edition of the bulletin, and the levels that it puts in force.
import time { YearMonth }
import ./district { District, figure, figures_needed }
import ./group { Group }
import ./invalid { Invalid }
import ./level { Level }
import ./record { Entry, Record }
import ./subset { Subset }
import ./survey { Survey }

// `last` is the record that it follows on from, and `lifts` names the districts let go by hand.
pub type Edition {
  pub readonly month: YearMonth,
  pub readonly last: Record?,
  pub readonly lifts: Set<Text>,
}

pub fn Edition.new(survey: Survey, take last: Record?, lifts: [Text]) -> Edition {
  claim succeeds
    == (survey.month is some(now)
      and if last is some(earlier) {
        earlier.month < now and has_dry_districts(survey, earlier) and every lift in lifts {
          earlier.districts.get(lift) is some(entry) and entry.level.is_dry()
        }
      } else {
        lifts.is_empty()
      })

  claim if succeeds {
    survey.month == result.month
      and identical(result.last, old last)
      and every lift: Text { result.lifts.has(lift) == lifts.has(lift) }
  }

  month = survey.month
    else fail Invalid { reason: "--save and --last need the survey to give its month" }

  if last is some(record) {
    if record.month >= month {
      fail Invalid {
        reason: "the record's month, {record.month}, isn't before the survey's, {month}",
      }
    }

    check_no_warning_is_lost(survey, record)
  }

  edition = Edition { month, last, lifts: Set.of(lifts) }
  for name in lifts {
    if not edition.last_level(name).is_dry() {
      fail Invalid { reason: "--lift names \"{name}\", which isn't dry in the record" }
    }
  }

  edition
}

// Whether the survey has every district that's dry in the record.
pub spec fn has_dry_districts(survey: Survey, record: Record) -> Bool {
  every name, entry in record.districts {
    if entry.level.is_dry() {
      any district in survey.districts { district.name == name }
    }
  }
}

fn check_no_warning_is_lost(survey: Survey, last: Record) {
  claim succeeds == has_dry_districts(survey, last)

  names = Set.of(survey.districts.map(district => district.name))
  for name, entry in last.districts {
    if entry.level.is_dry() and not names.has(name) {
      fail Invalid {
        reason: "the record has \"{name}\" at {entry.level.name}, but it isn't in normal_mm",
      }
    }
  }
}

// Why a level is in force: it's this month's own, it's kept from the last record, or it's this
// month's own only because the recorded one was lifted.
pub type Basis = own | kept | lifted

pub data Ruling { level: Level, since: YearMonth, basis: Basis }

// Decides a district's level in force.
pub fn Edition.ruling(self, district: District, group: Group, subset: Subset) -> Ruling {
  spec measured = district.status(group, subset).level()
  spec was = @last_level(district.name)
  spec agreed = district.gauges.count(gauge => figure(subset, gauge) is not none)
  spec would_keep = was.is_dry() and measured.is_milder_than(was) and agreed <= (group.size - 1) / 3
  claim (result.basis == :kept) == (would_keep and not @lifts.has(district.name))
  claim (result.basis == :lifted) == (would_keep and @lifts.has(district.name))
  claim result.level == if result.basis == :kept { was } else { measured }
  claim if @recorded(district.name) is some(entry) and entry.level == result.level {
    result.since == entry.since
  } else {
    result.since == @month
  }

  // The harm: an old record never hides a new drought, or makes a district normal.
  claim not result.level.is_milder_than(measured)
  claim if result.level == :normal { district.status(group, subset) is :measured(:normal, _) }

  own = district.status(group, subset).level()
  fresh = Ruling { level: own, since: @month, basis: :own }
  recorded = @recorded(district.name) else return fresh
  if own == recorded.level { return Ruling { ..fresh, since: recorded.since } }

  // Only a dry level has any that are milder. With so few figures, they could all be lies.
  if own.is_milder_than(recorded.level) and district.figure_count(subset) < figures_needed(group) {
    if @lifts.has(district.name) { return Ruling { ..fresh, basis: :lifted } }
    return Ruling { level: recorded.level, since: recorded.since, basis: :kept }
  }

  fresh
}

// What the last record says of this district.
pub fn Edition.recorded(self, name: Str) -> Entry? {
  claim if @last is some(last) { result == last.districts.get(name) } else { result is none }

  try (try @last).districts.get(name)
}

pub fn Edition.last_level(self, name: Str) -> Level {
  claim if @recorded(name) is some(entry) { result == entry.level } else { result == :unknown }

  @recorded(name)?.level else :unknown
}

pub type Change = raised | eased | lifted | changed

// It's none if the level in force is still what it was.
pub fn Ruling.change_from(self, was: Level) -> Change? {
  claim (result is none) == (@level == was)
  claim if result is some(change) {
    (change == :lifted) == (@basis == :lifted) and match change {
      :raised => was.is_milder_than(@level)
      :eased => @level.is_milder_than(was)
      :lifted => true
      :changed => not was.is_dry() and not @level.is_dry()
    }
  }

  if @level == was { return none }
  if @basis == :lifted { return :lifted }
  if was.is_milder_than(@level) { return :raised }
  if @level.is_milder_than(was) { :eased } else { :changed }
}

pub fn Edition.record(self, survey: Survey, subset: Subset) -> Record {
  claim result.month == @month
  claim result.districts.keys() == survey.districts.map(district => district.name)
  claim every district in survey.districts {
    ruling = @ruling(district, survey.group(), subset)
    result.districts.get(district.name) == Entry { level: ruling.level, since: ruling.since }
  }

  var districts = Map<Text, Entry>()
  for district in survey.districts {
    ruling = @ruling(district, survey.group(), subset)
    districts[district.name] = Entry { level: ruling.level, since: ruling.since }
  }

  Record { month: @month, districts }
}
