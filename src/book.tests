// The readings begin on line 3.
fn survey_from(readings: Str) -> Survey {
  read_survey(entries.parse("benchmark A 50\nclosing-limit 8mm\n{readings}"))
}

// The line and the message of the mistake that stops `attempt`.
fn mistake_in<T>(attempt: fn() -> T fails entries.Mistake) -> (Int?, Text) {
  _ = attempt() catch mistake { return (mistake.line, mistake.message) }
  panic("the book was accepted")
}

test "readings are grouped into setups" {
  expect survey_from("bs A 1.5\nis P 1.2\nfs B 2\nbs B 1.9\nfs A 1.4") == Survey {
    benchmark_level: 50_000,
    closing_limit: 8,
    setups: [
      Setup {
        back: Sight { point: "A", reading: 1500 },
        intermediates: [Sight { point: "P", reading: 1200 }],
        fore: Sight { point: "B", reading: 2000 },
      },
      Setup {
        back: Sight { point: "B", reading: 1900 },
        intermediates: [],
        fore: Sight { point: "A", reading: 1400 },
      },
    ],
  }
}

test "a book needs readings" {
  expect mistake_in(() => survey_from("")) == (none, "the book needs a line like \"bs TBM 1.425\"")
}

test "each setup begins where the last one ended" {
  expect mistake_in(() => survey_from("bs B 1\nfs A 1"))
    == (3, "this setup has to begin with a bs on A")

  opening = each("bs C 1", "is B 1", "fs B 1")
  expect mistake_in(() => survey_from("bs A 1\nfs B 1\n{opening}\nfs A 1"))
    == (5, "this setup has to begin with a bs on B")
}

test "each setup ends with a foresight" {
  readings = each("bs A 1", "bs A 1\nis A 1", "bs A 1\nbs A 1\nfs A 1")
  expect mistake_in(() => survey_from(readings)) == (3, "the setup that begins here has no fs")
}

test "the loop ends on the benchmark" {
  expect mistake_in(() => survey_from("bs A 1\nfs B 1"))
    == (4, "the loop isn't closed: the last fs has to be on A")
}

test "a second loop can't cancel the error of the first" {
  expect mistake_in(() => survey_from("bs A 1.1\nfs A 1\nbs A 1\nfs A 1.1"))
    == (5, "this reading comes after the fs on A that closed the loop")
}
