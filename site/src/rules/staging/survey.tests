import ../../fixture { plain_day, study_of }
import ./controller { cues_of }
import ./replay_model { Troubled, troubled_study }
import ./stages { Staging }

fn survey_of(study: Study) -> Survey { Survey.of(study, cues_of(study)) }

fn sketched(picture: Str, charges: Charges = Charges {}) -> List<List<Int>> {
  survey_of(study_of(picture)).sketch(0, charges).map(stage => stage.chillers.members())
}

test "levels are round, and reach up to the heaviest load" {
  expect levels_to(1047).last_items(4) == [940, 960, 980, 1000]
  expect levels_to(0) == [] and levels_to(900_000).last() == 100_000
}

test "one stage is enough where one combination is best throughout" {
  expect sketched(plain_day) == [[0]]
}

test "each load gets the combination that's best for it" {
  // CH-2 alone is the better of the two at 628.5 kW here, and was never seen at 314 kW.
  expect sketched(".llllllaaaaaaBBBBBB.", charges: Charges { unpriced: 1 }) == [[0], [1]]
}

test "a dear start leaves out a stage that would be switched to and fro" {
  picture = ".lllllaaaaaaBBBBBBlalala."
  expect sketched(picture, charges: Charges { unpriced: 1 }).size == 2
  expect sketched(picture, charges: Charges { start: 1_000_000, unpriced: 1 }) == [[1]]
}

test "a sketch is always a good table" (troubled: Troubled, start: u16, unpriced: u16) {
  set_time_limit(120s)
  survey = survey_of(troubled_study(troubled))
  for width in widths {
    expect Staging.of(survey.sketch(width, Charges { start, unpriced }), 4) succeeds
  }
}
