// Puts a level book's entries together, and refuses those that don't agree with each other.
import ./entries { Entry }
import ./pipe { Design, Peg, Run }
import ./points { Points }
import ./survey { Setup, Sight, Survey }

pub fn read_survey(book: [Entry]) -> Survey {
  benchmark = entries.only(book, :benchmark)
  Survey {
    benchmark_level: benchmark.level(),
    closing_limit: entries.only(book, :closing_limit).length_with_unit(),
    setups: read_loop(book, benchmark.point()),
  }
}

// Each setup begins where the one before it ended, and the first begins on the benchmark.
spec fn is_chain(setups: [Setup], benchmark: Str) -> Bool {
  (setups.is_empty() or setups[0].back.point == benchmark)
    and every at in 1..setups.size { setups[at].back.point == setups[at - 1].fore.point }
}

fn read_loop(book: [Entry], benchmark: Str) -> List<Setup> {
  claim if succeeds {
    is_chain(result, benchmark) and result.last() is some(last) and last.fore.point == benchmark
  }

  readings = book.filter(entry => entry.keyword is :backsight | :intermediate | :foresight)
  if readings.is_empty() { fail entries.missing(:backsight) }

  var setups = List<Setup>(), start: Text = benchmark, used = 0
  loop {
    invariant if setups.last() is some(last) {
      start == last.fore.point
    } else {
      start == benchmark
    }

    setup = read_setup(readings[used..], start)
    used += setup.intermediates.size + 2
    start = setup.fore.point
    setups.push(setup)
    if start == benchmark { break }
    if used == readings.size {
      fail readings[used - 1].mistake("the loop isn't closed: the last fs has to be on {benchmark}")
    }
  }

  if readings.get(used) is some(extra) {
    fail extra.mistake("this reading comes after the fs on {benchmark} that closed the loop")
  }

  setups
}

// Reads the first setup in these readings, which has to look back to the point `start`.
fn read_setup(readings: [Entry], start: Str) -> Setup {
  require readings.size > 0
  claim if succeeds { result.back.point == start }

  opening = readings[0]
  back = read_sight(opening)
  if opening.keyword != :backsight or back.point != start {
    fail opening.mistake("this setup has to begin with a bs on {start}")
  }

  var intermediates = List<Sight>()
  for entry in readings[1..] {
    if entry.keyword == :backsight { break }
    if entry.keyword == :foresight {
      return Setup { back, intermediates, fore: read_sight(entry) }
    }

    intermediates.push(read_sight(entry))
  }

  fail opening.mistake("the setup that begins here has no fs")
}

fn read_sight(entry: Entry) -> Sight { Sight { point: entry.point(), reading: entry.length() } }

pub fn read_run(book: [Entry], surveyed: Points) -> Run {
  Run { design: read_design(book), pegs: read_pegs(book, surveyed) }
}

// Each figure of the design is the one on its own line of the book.
pub spec fn states_design(book: [Entry], design: Design) -> Bool {
  diameter = entries.sole(book, :diameter)?.written_with_unit() else return false
  wall = entries.sole(book, :wall)?.written_with_unit() else return false
  entries.sole(book, :inlet)?.written_meters() == design.inlet
    and entries.sole(book, :steepest)?.written_gradient() == design.steepest
    and entries.sole(book, :flattest)?.written_gradient() == design.flattest
    and entries.sole(book, :cover)?.written_with_unit() == design.cover
    and entries.sole(book, :tolerance)?.written_with_unit() == design.tolerance
    and design.pipe_height == diameter - wall
}

fn read_design(book: [Entry]) -> Design {
  claim if succeeds { states_design(book, result) }

  steepest = entries.only(book, :steepest).gradient()
  flattest_entry = entries.only(book, :flattest)
  flattest = flattest_entry.gradient()
  if flattest < steepest {
    fail flattest_entry.mistake("1:{flattest} is steeper than the steepest slope, 1:{steepest}")
  }

  diameter = entries.only(book, :diameter).length_with_unit()
  wall_entry = entries.only(book, :wall)
  wall = wall_entry.length_with_unit()
  if 2 * wall >= diameter {
    fail wall_entry.mistake("a wall this thick leaves the pipe no bore")
  }

  Design {
    inlet: entries.only(book, :inlet).level(),
    steepest,
    flattest,
    cover: entries.only(book, :cover).length_with_unit(),
    pipe_height: diameter - wall,
    tolerance: entries.only(book, :tolerance).length_with_unit(),
  }
}

fn read_pegs(book: [Entry], surveyed: Points) -> List<Peg> {
  var pegs = List<Peg>(), names = Set<Text>()
  for entry in book {
    if entry.keyword != :peg { continue }

    name = entry.point()
    if names.has(name) { fail entry.mistake("{name} is already a peg") }
    names.add(name)

    distance = entry.length()
    if pegs.last() is some(previous) and distance <= previous.distance {
      fail entry.mistake("{name} has to be further along the run than {previous.name}")
    }

    point = surveyed.find(name) catch e { fail entry.mistake(e.message) }
    pegs.push(Peg { name, distance, ground: point.level })
  }

  if pegs.size < 2 {
    fail entries.Mistake {
      line: none,
      message: "a run needs two or more lines like \"peg P1 6.0\"",
    }
  }

  pegs
}
