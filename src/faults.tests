import ./command { four_offices, survey_of }

test "a forgery differs in every figure" {
  survey = Survey.parse(survey_of(`"A": 10, "B": 20.5`, four_offices(north: `"B": 20.5, "A": 0`)))
  expect forge(survey, survey.offices[0]) == Report { figures: [0, 10] }
}
