// Agreement can't make a figure true. These proofs say why a reader can still trust "normal",
// and a warning that has eased.
import ./agreement
import ./bulletin { Row, district_rows }
import ./edition { Edition, has_dry_districts }
import ./evidence { has_figure, is_normal, source_count, status_follows_the_filings }
import ./group { OfficeId }
import ./level { Level }
import ./notice
import ./record { Record }
import ./region { Region }
import ./subset { Subset }
import ./survey { Survey }

// Whatever the faulty offices say, an office that finishes calls a district normal only if an
// honest one measured it so.
pub proof fn liars_cannot_make_it_normal(survey: Survey, region: Region, office: OfficeId) {
  require office < region.group.size, region.members.size == survey.offices.size
  require every author, member in region.members { member.report == survey.offices[author].report }

  spec is_faulty = region.members.map(member => member.is_faulty)
  claim if region.outcome(office) is some(subset) {
    are_witnessed(district_rows(survey, subset).normal, survey, is_faulty)
  }

  if region.outcome(office) is some(subset) {
    prove every author in 0..region.group.size {
      if not is_faulty[author] { is_intact(survey, subset, author) }
    } by {
      agreement.honest_reports_are_intact(region, office, author)
    }

    normal_rows_are_witnessed(survey, subset, is_faulty)
  }
}

// The same for any agreed reports with few lies, such as those that the command prints.
pub proof fn normal_rows_are_witnessed(survey: Survey, subset: Subset, is_faulty: [Bool]) {
  require has_few_lies(survey, subset, is_faulty)
  claim are_witnessed(district_rows(survey, subset).normal, survey, is_faulty)

  prove every at in 0..survey.districts.size {
    if is_normal(survey, subset, at) { has_honest_witness(survey, is_faulty, at, :normal) }
  } by {
    own_level_has_a_witness(survey, subset, is_faulty, at)
  }
}

// A notice's closing line calls every district normal that the other lines don't name.
pub proof fn unnamed_districts_are_witnessed(
  survey: Survey,
  subset: Subset,
  is_faulty: [Bool],
  edition: Edition?,
  at: Size,
) {
  require has_few_lies(survey, subset, is_faulty), at < survey.districts.size
  claim notice.standings(survey, subset, edition)[at].is_named()
    or (is_normal(survey, subset, at) and has_honest_witness(survey, is_faulty, at, :normal))

  status_follows_the_filings(survey, subset, at)
  if is_normal(survey, subset, at) { own_level_has_a_witness(survey, subset, is_faulty, at) }
}

// The harm: the closing line never stands for a district that an honest office measured as dry,
// whether or not its report was included.
pub proof fn unnamed_districts_hide_no_drought(
  survey: Survey,
  subset: Subset,
  is_faulty: [Bool],
  edition: Edition?,
  at: Size,
) {
  require has_few_lies(survey, subset, is_faulty), at < survey.districts.size
  claim notice.standings(survey, subset, edition)[at].is_named()
    or every office, filing in survey.offices {
      is_faulty[office] or every position, filed_for in filing.districts {
        if filed_for == at and filing.report.figures.get(position) is some(rainfall) {
          4 * rainfall.units >= 3 * survey.districts[at].normal.units
        }
      }
    }
}

// From one record to the next, a dry district stays, and gets milder only if it's lifted by hand or
// an honest office measured its new level or better.
pub proof fn liars_cannot_ease_a_warning(
  survey: Survey,
  subset: Subset,
  is_faulty: [Bool],
  edition: Edition,
  last: Record,
) {
  require has_few_lies(survey, subset, is_faulty)
  require identical(edition.last, some(last)), has_dry_districts(survey, last)

  spec next = edition.record(survey, subset)
  claim every name, was in last.districts {
    if was.level.is_dry() {
      next.districts.get(name) is some(now)
        and if now.level.is_milder_than(was.level) {
          edition.lifts.has(name) or any at, district in survey.districts {
            district.name == name and has_honest_witness(survey, is_faulty, at, now.level)
          }
        }
    }
  }

  prove every at, district in survey.districts {
    if district.figure_count(subset) > survey.group().max_faulty() {
      has_honest_witness(survey, is_faulty, at, district.status(survey.group(), subset).level())
    }
  } by {
    status_follows_the_filings(survey, subset, at)
    own_level_has_a_witness(survey, subset, is_faulty, at)
  }
}

proof fn own_level_has_a_witness(survey: Survey, subset: Subset, is_faulty: [Bool], at: Size) {
  require has_few_lies(survey, subset, is_faulty), at < survey.districts.size
  require source_count(survey, subset, at) > (survey.offices.size - 1) / 3

  spec level = survey.districts[at].status(survey.group(), subset).level()
  claim has_honest_witness(survey, is_faulty, at, level)

  status_follows_the_filings(survey, subset, at)

  // More offices have a figure than are faulty, so one of them is honest.
  offices = range_list(0, survey.offices.size)
  prove offices.count(office => is_faulty[office]) == is_faulty.count(each => each)
  prove any office in offices {
    has_figure(survey, subset, office, at) and not is_faulty[office]
  }
}

// Whether under a third of the offices are faulty, and no other office's report was changed.
pub spec fn has_few_lies(survey: Survey, subset: Subset, is_faulty: [Bool]) -> Bool {
  is_faulty.size == survey.offices.size
    and 3 * is_faulty.count(each => each) < is_faulty.size
    and every office in 0..is_faulty.size { is_faulty[office] or is_intact(survey, subset, office) }
}

// Whether this office's report is as it was filed, or else left out.
spec fn is_intact(survey: Survey, subset: Subset, office: Int) -> Bool {
  if subset.reports.get(office) is some(some(version)) {
    survey.offices.get(office)?.report == version
  }
}

// Whether each of these rows names a district that has an honest witness.
spec fn are_witnessed(rows: [Row], survey: Survey, is_faulty: [Bool]) -> Bool {
  every row in rows {
    any at, district in survey.districts {
      row.get(0) == district.name and has_honest_witness(survey, is_faulty, at, :normal)
    }
  }
}

// Whether an honest office really measured this level or better in this district. It goes by the
// input's figures, and not by the agreed ones.
spec fn has_honest_witness(survey: Survey, is_faulty: [Bool], at: Int, level: Level) -> Bool {
  district = survey.districts.get(at) else return false
  any office, filing in survey.offices {
    is_faulty.get(office) == false and any position, filed_for in filing.districts {
      filed_for == at
        and filing.report.figures.get(position) is some(rainfall)
        and is_at_least(level, rainfall.units, district.normal.units)
    }
  }
}

spec fn is_at_least(level: Level, rainfall: Int, normal: Int) -> Bool {
  match level {
    :emergency => true
    :warning => 4 * rainfall >= normal
    :watch => 4 * rainfall >= 2 * normal
    :normal => 4 * rainfall >= 3 * normal
    :unconfirmed | :unknown => false  // Nobody can measure these, so only a lift leads to them.
  }
}
