import random
import ./drawn { draw_year }
import ./model { mildness }

test "a year of bulletins and records is a plain model's" (seed: Int) {
  var rng = random.new(seed)
  for issue in draw_year(edit rng) {
    expected = issue.sample.sequel(issue.outcome.agreed, issue.month, issue.past)
    expect issue.lines == expected.lines
    expect issue.levels == expected.levels
  }
}

test "a dry level stays in print until it's lifted, or an honest office measures a milder one" {
  var rng = random.new(1), eased = 0
  for _ in 0..100 {
    for issue in draw_year(edit rng) {
      for at, was in issue.past.levels {
        now = issue.levels[at]
        expect issue.lines.any(line => line.starts_with("{was.district}|{now.level}|"))
        if mildness(now.level) <= mildness(was.level) or issue.past.lifts.has(was.district) {
          continue
        }

        eased += 1
        expect now.level != "unconfirmed" and now.level != "unknown"
        expect issue.outcome.honest.any(station => {
          station.figure_for(was.district) is some(real)
            and 4 * real.tenths >= mildness(now.level) * issue.sample.normals[at].tenths
        })
      }
    }
  }

  expect eased >= 100
}
