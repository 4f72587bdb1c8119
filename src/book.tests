// The readings begin on line 3.
fn survey_from(readings: Str) -> Survey {
  read_survey(entries.parse("benchmark A 50\nclosing-limit 8mm\n{readings}"))
}

// The line and the message of the mistake that stops `attempt`.
fn mistake_in<T>(attempt: fn() -> T fails entries.Mistake) -> (Int?, Text) {
  _ = attempt() catch mistake { return (mistake.line, mistake.message) }
  panic("the book was accepted")
}

test "readings are grouped into setups" {
  expect survey_from("bs A 1.5\nis P 1.2\nfs B 2\nbs B 1.9\nfs A 1.4") == Survey {
    benchmark_level: 50_000,
    closing_limit: 8,
    setups: [
      Setup {
        back: Sight { point: "A", reading: 1500 },
        intermediates: [Sight { point: "P", reading: 1200 }],
        fore: Sight { point: "B", reading: 2000 },
      },
      Setup {
        back: Sight { point: "B", reading: 1900 },
        intermediates: [],
        fore: Sight { point: "A", reading: 1400 },
      },
    ],
  }
}

test "a book needs readings" {
  expect mistake_in(() => survey_from("")) == (none, "the book needs a line like \"bs TBM 1.425\"")
}

test "each setup begins where the last one ended" {
  expect mistake_in(() => survey_from("bs B 1\nfs A 1"))
    == (3, "this setup has to begin with a bs on A")

  opening = each("bs C 1", "is B 1", "fs B 1")
  expect mistake_in(() => survey_from("bs A 1\nfs B 1\n{opening}\nfs A 1"))
    == (5, "this setup has to begin with a bs on B")
}

test "each setup ends with a foresight" {
  readings = each("bs A 1", "bs A 1\nis A 1", "bs A 1\nbs A 1\nfs A 1")
  expect mistake_in(() => survey_from(readings)) == (3, "the setup that begins here has no fs")
}

test "the loop ends on the benchmark" {
  expect mistake_in(() => survey_from("bs A 1\nfs B 1"))
    == (4, "the loop isn't closed: the last fs has to be on A")
}

test "a second loop can't cancel the error of the first" {
  expect mistake_in(() => survey_from("bs A 1.1\nfs A 1\nbs A 1\nfs A 1.1"))
    == (5, "this reading comes after the fs on A that closed the loop")
}

const sample: Str = embed "../examples/murphy.book"

fn run_from(text: Str) -> Run {
  book = entries.parse(text)
  reduction = survey.reduce(read_survey(book)) catch survey.ExcessiveError(_) {
    panic("the sample's loop closes")
  }

  read_run(book, Points(reduction))
}

fn mistake_after(written: Str, rewritten: Str) -> (Int?, Text) {
  mistake_in(() => run_from(sample.replace(written, rewritten)))
}

test "a run has its design, and the corrected ground level at each peg" {
  expect run_from(sample) == Run {
    design: Design {
      inlet: 48_700,
      steepest: 40,
      flattest: 60,
      cover: 600,
      pipe_height: 107,
      tolerance: 5,
    },
    pegs: [
      Peg { name: "HOUSE", distance: 0, ground: 50_113, highest_ground: 50_113 },
      Peg { name: "P1", distance: 6000, ground: 49_961, highest_ground: 49_961 },
      Peg { name: "P2", distance: 12_000, ground: 49_717, highest_ground: 49_717 },
      Peg { name: "P3", distance: 18_000, ground: 49_712, highest_ground: 49_712 },
      Peg { name: "TANK", distance: 22_500, ground: 49_547, highest_ground: 49_547 },
    ],
  }
}

test "no part of the design has a default" {
  word = each("steepest", "flattest", "cover", "pipe-diameter", "pipe-wall", "tolerance", "inlet")
  expect mistake_after(word, "#").1.starts_with("the book needs a line like \"{word} ")
}

test "a slope is 1 in a whole number" {
  slope = each("40", "1:0", "1:-40", "2:40", "1:40.5", "1:")
  expect mistake_after("1:40", slope)
    == (20, "expected a slope of 1 in a whole number, such as 1:60, but found \"{slope}\"")
}

test "a design that contradicts itself is refused" {
  expect mistake_after("1:60", "1:39") == (21, "1:39 is steeper than the steepest slope, 1:40")
  expect mistake_after("3mm", "55mm") == (24, "a wall this thick leaves the pipe no bore")
}

test "a design at the edge of what's possible is accepted" {
  expect run_from(sample.replace("1:60", "1:40")).design.flattest == 40
  expect run_from(sample.replace("3mm", "54mm")).design.pipe_height == 56
}

test "pegs are surveyed, distinct and in order" {
  expect mistake_after("peg P2", "peg P9") == (30, "no reading was taken on P9")
  expect mistake_after("peg P2", "peg HOUSE") == (30, "HOUSE is already a peg")
  expect mistake_after("22.5", each("18", "4.5"))
    == (32, "TANK has to be further along the run than P3")
}

test "a run has at least two pegs" {
  text = sample.replace("peg ", "#") + each("", "peg TANK 0")
  expect mistake_in(() => run_from(text))
    == (none, "a run needs two or more lines like \"peg P1 6.0\"")
}

test "cover-at may come before its peg or after it" {
  text = each("cover-at P1 0.9m\n{sample}", "{sample}cover-at P1 900mm")
  expect run_from(text).pegs.map(peg => peg.cover) == [none, 900, none, none, none]
}

// These lines begin on line 33.
fn mistake_with(lines: Str) -> (Int?, Text) { mistake_in(() => run_from(sample + lines)) }

test "cover-at needs a peg of its own, and a length" {
  name = each("CP1", "p1", "NOWHERE")
  expect mistake_with("cover-at {name} 1m") == (33, "{name} isn't a peg")
  expect mistake_with("cover-at P1 1m\ncover-at P2 1m\ncover-at P1 1m")
    == (35, "cover-at P1 was already given on line 33")
  expect mistake_with("cover-at P1 -1mm") == (33, "expected 0 or more, but found \"-1mm\"")
}

test "a backdrop needs a peg of its own, and two lengths with the least first" {
  expect mistake_with("backdrop CP1 300mm 900mm") == (33, "CP1 isn't a peg")
  expect mistake_with("backdrop P1 0m 1m\ncover-at P1 1m\nbackdrop P1 0m 1m")
    == (35, "backdrop P1 was already given on line 33")
  expect mistake_with("backdrop P1 {each("-1mm 1m", "0mm -1mm")}")
    == (33, "expected 0 or more, but found \"-1mm\"")
  expect mistake_with("backdrop P1 300 1m").1.ends_with("but found \"300\"")
  expect mistake_with("backdrop P1 1001mm 1m")
    == (33, "the least drop, 1001 mm, is above the greatest, 1000 mm")
  expect run_from("backdrop P1 1000mm 1m\n{sample}").pegs[1].backdrop
    == pipe.Backdrop { least: 1000, most: 1000 }
}

test "invert-at is a level, and may come before its peg or after it" {
  text = "invert-at P3 -0.5\n{sample}INVERT-AT P1 49.06"
  expect run_from(text).pegs.map(peg => peg.given_level) == [none, 49_060, none, -500, none]
}

test "invert-at refuses a figure just as the inlet does" {
  figure = each("49.0605", "49060mm", "49,060", "4.9e1", "1000000.001", "-1000000.001")
  expect mistake_with("invert-at P1 {figure}") == (33, mistake_after("48.700", figure).1)
}

test "an outlet is a level, which is given at most once" {
  expect run_from("outlet -0.5\n{sample}").design.outlet == -500
  expect mistake_with("outlet 49\noutlet 49") == (34, "outlet was already given on line 33")
}

test "a depth limit is a length, which is given at most once" {
  expect run_from("max-depth 2m\n{sample}").design.max_depth == 2000
  expect mistake_with("max-depth -2m") == (33, "expected 0 or more, but found \"-2m\"")
  expect mistake_with("max-depth 2m\nmax-depth 2m")
    == (34, "max-depth was already given on line 33")
}
