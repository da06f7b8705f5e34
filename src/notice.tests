import random
import ./drawn { draw_year, subset_of }
import ./model

test "a notice is the plain model's bulletin boiled down, with a record or without" (seed: Int) {
  var rng = random.new(seed)
  for issue in draw_year(edit rng) {
    sample = issue.sample
    agreed = issue.outcome.agreed
    sequel = sample.sequel(agreed, issue.month, issue.past)
    expect issue.brief == sample.notice(sequel.lines).join("\n")
    expect text(Survey.parse(sample.json()), subset_of(sample, agreed), none)
      == sample.notice(sample.bulletin(agreed)).join("\n")
  }
}

test "a notice leaves a district unnamed only if honest offices measured it, and none as dry" {
  var rng = random.new(1), unnamed = 0
  for _ in 0..100 {
    for issue in draw_year(edit rng) {
      named = issue.brief.lines().flat_map(line => model.names_on(line))
      for normal in issue.sample.normals {
        if named.has(normal.district) { continue }
        unnamed += 1
        real = issue.outcome.honest.filter_map(station => {
          (try station.figure_for(normal.district)).tenths
        })

        expect not real.is_empty() and real.all(tenths => 4 * tenths >= 3 * normal.tenths)
      }
    }
  }

  expect unnamed >= 50
}

test "a reader of a notice finds exactly the districts that are at each dry level" (seed: Int) {
  var rng = random.new(seed)
  for issue in draw_year(edit rng) {
    for title in ["Emergency", "Warning", "Watch"] {
      line = issue.brief.lines().first_where(each => each.starts_with("{title}: ")) else ""
      in_force = issue.levels.filter(each => each.level == title.lower_ascii())
      expect model.names_on(line) == in_force.map(each => each.district)
    }

    // Nor does any other line seem to name a district that doesn't exist.
    for name in issue.brief.lines().flat_map(line => model.names_on(line)) {
      expect issue.levels.any(each => each.district == name)
    }
  }
}
