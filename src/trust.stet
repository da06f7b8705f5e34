// Agreement can't make a figure true. These proofs say why a reader can still trust "normal".
import ./agreement
import ./bulletin { Row, district_rows, has_figure, is_normal }
import ./group { OfficeId }
import ./region { Region }
import ./subset { Subset }
import ./survey { Survey }

// Whatever the faulty offices say, an office that finishes calls a district normal only if an
// honest one measured it so.
pub proof fn liars_cannot_make_it_normal(survey: Survey, region: Region, office: OfficeId) {
  require office < region.group.size, region.members.size == survey.offices.size
  require every author, member in region.members { member.report == survey.offices[author].report }

  spec is_faulty = region.members.map(member => member.is_faulty)
  claim if region.outcome(office) is some(subset) {
    are_witnessed(district_rows(survey, subset).normal, survey, is_faulty)
  }

  if region.outcome(office) is some(subset) {
    prove every author in 0..region.group.size {
      if not is_faulty[author] { is_intact(survey, subset, author) }
    } by {
      agreement.honest_reports_are_intact(region, office, author)
    }

    normal_rows_are_witnessed(survey, subset, is_faulty)
  }
}

// The same for any agreed reports with few lies, such as those that the command prints.
pub proof fn normal_rows_are_witnessed(survey: Survey, subset: Subset, is_faulty: [Bool]) {
  require has_few_lies(survey, subset, is_faulty)
  claim are_witnessed(district_rows(survey, subset).normal, survey, is_faulty)

  prove every at in 0..survey.districts.size {
    if is_normal(survey, subset, at) { has_honest_witness(survey, is_faulty, at) }
  } by {
    normal_has_a_witness(survey, subset, is_faulty, at)
  }
}

proof fn normal_has_a_witness(survey: Survey, subset: Subset, is_faulty: [Bool], at: Size) {
  require has_few_lies(survey, subset, is_faulty), at < survey.districts.size
  require is_normal(survey, subset, at)
  claim has_honest_witness(survey, is_faulty, at)

  // More offices have a figure than are faulty, so one of them is honest.
  offices = range_list(0, survey.offices.size)
  prove offices.count(office => is_faulty[office]) == is_faulty.count(each => each)
  prove any office in offices {
    has_figure(survey, subset, office, at) and not is_faulty[office]
  }
}

// Whether under a third of the offices are faulty, and no other office's report was changed.
pub spec fn has_few_lies(survey: Survey, subset: Subset, is_faulty: [Bool]) -> Bool {
  is_faulty.size == survey.offices.size
    and 3 * is_faulty.count(each => each) < is_faulty.size
    and every office in 0..is_faulty.size { is_faulty[office] or is_intact(survey, subset, office) }
}

// Whether this office's report is as it was filed, or else left out.
spec fn is_intact(survey: Survey, subset: Subset, office: Int) -> Bool {
  if subset.reports.get(office) is some(some(version)) {
    survey.offices.get(office)?.report == version
  }
}

// Whether each of these rows names a district that has an honest witness.
spec fn are_witnessed(rows: [Row], survey: Survey, is_faulty: [Bool]) -> Bool {
  every row in rows {
    any at, district in survey.districts {
      row.get(0) == district.name and has_honest_witness(survey, is_faulty, at)
    }
  }
}

// Whether an honest office really measured at least 75% of normal in this district. It goes by the
// input's figures, and not by the agreed ones.
spec fn has_honest_witness(survey: Survey, is_faulty: [Bool], at: Int) -> Bool {
  district = survey.districts.get(at) else return false
  any office, filing in survey.offices {
    is_faulty.get(office) == false and any position, filed_for in filing.districts {
      filed_for == at
        and filing.report.figures.get(position) is some(rainfall)
        and 4 * rainfall.units >= 3 * district.normal.units
    }
  }
}
