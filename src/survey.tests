// A loop from a benchmark CP0 at 50 m with a limit of 10 mm, given each backsight and foresight.
fn survey_of(readings: [(Length, Length)]) -> Survey {
  setups = List.filled_by(readings.size, at => Setup {
    back: Sight { point: "CP{at}", reading: readings[at].0 },
    intermediates: [],
    fore: Sight { point: "CP{(at + 1) % readings.size}", reading: readings[at].1 },
  })

  Survey { benchmark_level: 50_000, closing_limit: 10, setups }
}

test "a loop that was reduced by hand" {
  reduction = reduce(survey_of([(1425, 1980), (1210, 1655), (2105, 1100)]))
  expect reduction.closing_error == 5
  expect reduction.setups.map(setup => setup.correction) == [-2, -1, -2]
  expect reduction.setups.map(setup => setup.line_of_sight) == [51_423, 50_652, 51_100]
  expect reduction.setups.map(setup => setup.level_of(setup.sights.fore))
    == [49_443, 48_997, 50_000]
}

test "an error at the limit is accepted, high or low" {
  error = each(-10, 10)
  expect reduce(survey_of([(1000 + error, 1000)])).setups[0].correction == -error
}

test "an error a millimeter over the limit is refused, high or low" {
  error = each(-11, 11)
  expect reduce(survey_of([(1000 + error, 1000)])) fails ExcessiveError { closing_limit: 10, .. }
}

// The second setup checks the benchmark, and finds this error. The loop's own is 8 mm.
fn survey_with_check(error: Int) -> Survey {
  var survey = survey_of([(1500, 1200), (1100, 1000), (1008, 1400)])
  survey.setups[1].intermediates.push(Sight { point: "CP0", reading: 1400 - error })
  survey
}

test "a check on the benchmark has the loop's limit, before any correction" {
  sign = each(-1, 1)
  expect reduce(survey_with_check(10 * sign)).closing_error == 8
  expect reduce(survey_with_check(11 * sign)) fails ExcessiveError {
    check: some(Check { setup: 1, is_on_benchmark: true, .. }),
    ..,
  }
}

// Each setup sights the gate, and the last two find these errors. The loop's own is 8 mm.
fn survey_with_gate(second: Int, third: Int) -> Survey {
  var survey = survey_with_check(0)
  for at, reading in [1000, 900 - second, 908 - third] {
    survey.setups[at].intermediates.push(Sight { point: "GATE", reading })
  }

  survey
}

// The error that's reported, and the point of its check.
fn refusal_of(survey: Survey) -> (Int, Text?) {
  _ = reduce(survey) catch refusal { return (refusal.error, refusal.check?.point) }
  panic("the survey was accepted")
}

test "a check is held to its point's first sight, before any correction" {
  sign = each(-1, 1)
  expect reduce(survey_with_gate(10 * sign, -10 * sign)).closing_error == 8
  expect refusal_of(survey_with_gate(6 * sign, 11 * sign)) == (11 * sign, "GATE")
}

test "the loop's error is reported first, and else the book's first bad check" {
  var survey = survey_with_gate(20, 30)
  expect refusal_of(survey) == (20, "GATE")

  survey.setups[1].intermediates[0].reading -= 15
  expect refusal_of(survey) == (15, "CP0")

  survey.setups[1].intermediates.reverse()
  expect refusal_of(survey) == (20, "GATE")

  survey.setups[2].fore.reading -= 3
  expect refusal_of(survey) == (11, none)
}

test "odd millimeters are spaced out along the loop" {
  expect spread(0, 3) == [0, 0, 0]
  expect spread(1, 3) == [0, -1, 0]
  expect spread(-2, 6) == [0, 1, 0, 0, 1, 0]
  expect spread(-7, 3) == [2, 3, 2]
}

test "the correction so far is never over half a millimeter from its exact share" {
  for count in 1..=12 {
    for error in -30..=30 {
      corrections = spread(error, count)
      for done in 0..=count {
        expect 2 * (corrections[..done].sum() * count + error * done).abs() <= count
      }
    }
  }
}
