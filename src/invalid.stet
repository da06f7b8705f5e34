// Why a run is refused.
import json

pub data Invalid { reason: Text }

pub Invalid is Shown {
  fn text(self) -> Text { @reason }
}

// Says what's wrong with a JSON file, such as "the survey". `prefix` goes before a problem with one
// part of it. The error's own text hides the names in its path, which are what the user needs.
pub fn explain(problem: json.Error, file: Str, prefix: Str = "") -> Invalid {
  if problem.path.is_empty() { return Invalid { reason: "{file} {problem}" } }
  Invalid { reason: "{prefix}{problem.path} {problem.reason}" }
}
