import ./book
import ./entries

// There and back through B, with a closing error of 3 mm.
fn sample() -> Points {
  text = """
    benchmark A 50
    closing-limit 5mm
    bs A 1.501
    is P 1.200
    fs B 2.000
    bs B 1.001
    is Q 1.300
    is A 0.502
    fs B 1.000
    bs B 2.001
    is P 1.203
    fs A 1.500
    """
  Points(survey.reduce(book.read_survey(entries.parse(text))))
}

test "a point has its corrected level, and the setup that it was sighted from" {
  expect sample().extremes("Q").lowest == Point { level: 49_200, setup: 1 }
}

test "a point that's sighted twice has its lowest level, and the first setup that gave it" {
  expect sample().extremes("B").lowest == Point { level: 49_500, setup: 0 }
  expect sample().extremes("P").lowest == Point { level: 50_297, setup: 2 }
}

test "a point's highest level is by any sight, but the benchmark's is its stated one" {
  expect sample().extremes("P").highest_level == 50_300
  expect sample().extremes("Q").highest_level == 49_200
  expect sample().extremes("A").highest_level == 50_000
}

test "the benchmark keeps its stated level" { expect sample().extremes("A").lowest.level == 50_000 }

test "a name has to match exactly" {
  expect sample().extremes("q") fails NoLevel { message: "no reading was taken on q" }
}
