// What the offices' agreed figures show about a district, for proofs, and why its status follows
// from them. These definitions go by the filings, and not by the gauges that the code follows.
import ./district { Gauge, figure }
import ./subset { Subset }
import ./survey { Survey, is_by_office }

// Whether this office's report is included, with a figure that was filed for this district.
pub spec fn has_figure(survey: Survey, subset: Subset, office: Int, at: Int) -> Bool {
  survey.offices.get(office) is some(filing) and any position, filed_for in filing.districts {
    filed_for == at and figure(subset, Gauge { office, position }) is not none
  }
}

pub spec fn is_covered(survey: Survey, subset: Subset, at: Int) -> Bool {
  any office in 0..survey.offices.size { has_figure(survey, subset, office, at) }
}

pub spec fn source_count(survey: Survey, subset: Subset, at: Int) -> Int {
  range_list(0, survey.offices.size).count(office => has_figure(survey, subset, office, at))
}

// Whether one of those figures is under 75% of the district's normal.
pub spec fn is_dry(survey: Survey, subset: Subset, at: Int) -> Bool {
  district = survey.districts.get(at) else return false
  any office, filing in survey.offices {
    any position, filed_for in filing.districts {
      filed_for == at
        and figure(subset, Gauge { office, position }) is some(rainfall)
        and 4 * rainfall.units < 3 * district.normal.units
    }
  }
}

pub spec fn is_normal(survey: Survey, subset: Subset, at: Int) -> Bool {
  source_count(survey, subset, at) > (survey.offices.size - 1) / 3
    and not is_dry(survey, subset, at)
}

pub spec fn is_unconfirmed(survey: Survey, subset: Subset, at: Int) -> Bool {
  is_covered(survey, subset, at)
    and not is_dry(survey, subset, at)
    and not is_normal(survey, subset, at)
}

// A district is unknown just when no included report has its figure, and normal just when more than
// f do and none of those is dry. With fewer, it's unconfirmed.
pub proof fn status_follows_the_filings(survey: Survey, subset: Subset, at: Size) {
  require at < survey.districts.size

  spec status = survey.districts[at].status(survey.group(), subset)
  claim (status == :unknown) == not is_covered(survey, subset, at)
  claim (status is :measured(:normal, _)) == is_normal(survey, subset, at)
  claim (status is :unconfirmed(_, _)) == is_unconfirmed(survey, subset, at)
  claim if status is :unconfirmed(count, _) { count == source_count(survey, subset, at) }
  claim survey.districts[at].figure_count(subset) == source_count(survey, subset, at)

  gauges = survey.districts[at].gauges
  prove every office in 0..survey.offices.size {
    has_figure(survey, subset, office, at) == has_agreed_gauge(gauges, subset, office)
  }

  gauges_count_offices(gauges, subset, survey.offices.size)
  prove source_count(survey, subset, at) == gauges.count(gauge => figure(subset, gauge) is not none)
}

spec fn has_agreed_gauge(gauges: [Gauge], subset: Subset, office: Int) -> Bool {
  any gauge in gauges { gauge.office == office and figure(subset, gauge) is not none }
}

// Counting a district's agreed figures counts each of their offices once.
proof fn gauges_count_offices(gauges: [Gauge], subset: Subset, office_count: Size) {
  require is_by_office(gauges), every gauge in gauges { gauge.office < office_count }
  claim gauges.count(gauge => figure(subset, gauge) is not none)
    == range_list(0, office_count).count(office => has_agreed_gauge(gauges, subset, office))
  decreases gauges.size

  if gauges.last() is some(last) {
    earlier = gauges[..gauges.size - 1]
    gauges_count_offices(earlier, subset, office_count)
    count_differs_at(
      range_list(0, office_count),
      last.office,
      office => has_agreed_gauge(gauges, subset, office),
      office => has_agreed_gauge(earlier, subset, office),
    )
  }
}
