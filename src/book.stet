// Puts a level book's entries together, and refuses those that don't agree with each other.
import ./entries { Entry, Keyword }
import ./pipe { Design, Peg, Run }
import ./points { Point, Points }
import ./survey { ReducedSetup, Setup, Sight, Survey }

// The survey has the book's benchmark, its closing limit and its readings.
pub spec fn states_survey(book: [Entry], survey: Survey) -> Bool {
  benchmark = entries.sole(book, :benchmark) else return false
  benchmark.written_meters() == survey.benchmark_level
    and entries.sole(book, :closing_limit)?.written_with_unit() == survey.closing_limit
    and is_loop(survey.setups, benchmark.written_name())
    and readings_of(survey.setups) == written_readings(book)
}

pub fn read_survey(book: [Entry]) -> Survey {
  claim if succeeds { states_survey(book, result) }

  benchmark = entries.only(book, :benchmark)
  Survey {
    benchmark_level: benchmark.level(),
    closing_limit: entries.only(book, :closing_limit).length_with_unit(),
    setups: read_loop(book, benchmark.point()),
  }
}

// Each setup begins where the one before it ended, and the first begins on the benchmark.
spec fn is_chain(setups: [Setup], benchmark: Str) -> Bool {
  (setups.is_empty() or setups[0].back.point == benchmark)
    and every at in 1..setups.size { setups[at].back.point == setups[at - 1].fore.point }
}

// The chain ends with its only foresight on the benchmark.
spec fn is_loop(setups: [Setup], benchmark: Str) -> Bool {
  setups.size > 0
    and is_chain(setups, benchmark)
    and every at, setup in setups { (setup.fore.point == benchmark) == (at == setups.size - 1) }
}

// A bs, is or fs line, in a form that the book and the setups can both be put in.
spec data Reading { keyword: Keyword, point: Text, millimeters: Int? }

spec fn written_readings(book: [Entry]) -> [Reading] {
  book
    .filter(entry => entry.keyword is :backsight | :intermediate | :foresight)
    .map(written_reading)
}

spec fn written_reading(entry: Entry) -> Reading {
  Reading {
    keyword: entry.keyword,
    point: entry.written_name(),
    millimeters: entry.written_meters(),
  }
}

spec fn readings_of(setups: [Setup]) -> [Reading] { setups.flat_map(setup_readings) }

spec fn setup_readings(setup: Setup) -> List<Reading> {
  [reading_of(:backsight, setup.back)]
    + setup.intermediates.map(sight => reading_of(:intermediate, sight))
    + [reading_of(:foresight, setup.fore)]
}

spec fn reading_of(keyword: Keyword, sight: Sight) -> Reading {
  Reading { keyword, point: sight.point, millimeters: sight.reading }
}

fn read_loop(book: [Entry], benchmark: Str) -> List<Setup> {
  claim if succeeds { is_loop(result, benchmark) }

  // Each reading of the book is in the loop once, in order, and nothing else is.
  claim if succeeds { readings_of(result) == written_readings(book) }

  readings = book.filter(entry => entry.keyword is :backsight | :intermediate | :foresight)
  if readings.is_empty() { fail entries.missing(:backsight) }

  var setups = List<Setup>(), start: Text = benchmark, used = 0
  loop {
    invariant if setups.last() is some(last) {
      start == last.fore.point
    } else {
      start == benchmark
    }

    invariant readings_of(setups) == readings[..used].map(written_reading)
    invariant every setup in setups { setup.fore.point != benchmark }

    setup = read_setup(readings[used..], start)
    used += setup.intermediates.size + 2
    start = setup.fore.point
    setups.push(setup)
    if start == benchmark { break }
    if used == readings.size {
      fail readings[used - 1].mistake("the loop isn't closed: the last fs has to be on {benchmark}")
    }
  }

  if readings.get(used) is some(extra) {
    fail extra.mistake("this reading comes after the fs on {benchmark} that closed the loop")
  }

  setups
}

// Reads the first setup in these readings, which has to look back to the point `start`.
fn read_setup(readings: [Entry], start: Str) -> Setup {
  require readings.size > 0
  proved require every entry in readings {
    entry.keyword is :backsight | :intermediate | :foresight
  }

  claim if succeeds { result.back.point == start }
  claim if succeeds {
    used = result.intermediates.size + 2
    used <= readings.size and setup_readings(result) == readings[..used].map(written_reading)
  }

  opening = readings[0]
  back = read_sight(opening)
  if opening.keyword != :backsight or back.point != start {
    fail opening.mistake("this setup has to begin with a bs on {start}")
  }

  var intermediates = List<Sight>()
  for done, entry in readings[1..] {
    invariant intermediates.map(sight => reading_of(:intermediate, sight))
      == readings[1..1 + done].map(written_reading)

    if entry.keyword == :backsight { break }
    if entry.keyword == :foresight {
      return Setup { back, intermediates, fore: read_sight(entry) }
    }

    intermediates.push(read_sight(entry))
  }

  fail opening.mistake("the setup that begins here has no fs")
}

fn read_sight(entry: Entry) -> Sight { Sight { point: entry.point(), reading: entry.length() } }

pub fn read_run(book: [Entry], surveyed: Points) -> Run {
  claim if succeeds {
    states_design(book, result.design)
      and states_pegs(book, surveyed.setups, result.pegs)
      and states_peg_limits(book, result.pegs)
  }

  Run { design: read_design(book), pegs: read_pegs(book, surveyed) }
}

// Each figure of the design is the one on its own line of the book.
pub spec fn states_design(book: [Entry], design: Design) -> Bool {
  diameter = entries.sole(book, :diameter)?.written_with_unit() else return false
  wall = entries.sole(book, :wall)?.written_with_unit() else return false
  entries.sole(book, :inlet)?.written_meters() == design.inlet
    and entries.sole(book, :steepest)?.written_gradient() == design.steepest
    and entries.sole(book, :flattest)?.written_gradient() == design.flattest
    and entries.sole(book, :cover)?.written_with_unit() == design.cover
    and entries.sole(book, :tolerance)?.written_with_unit() == design.tolerance
    and design.pipe_height == diameter - wall
    and states_outlet(book, design)
    and states_max_depth(book, design)
}

spec fn states_outlet(book: [Entry], design: Design) -> Bool {
  outlet = design.outlet else return entries.lacks(book, :outlet)
  entries.sole(book, :outlet)?.written_meters() == outlet
}

spec fn states_max_depth(book: [Entry], design: Design) -> Bool {
  max_depth = design.max_depth else return entries.lacks(book, :max_depth)
  entries.sole(book, :max_depth)?.written_with_unit() == max_depth
}

fn read_design(book: [Entry]) -> Design {
  claim if succeeds { states_design(book, result) }

  steepest = entries.only(book, :steepest).gradient()
  flattest_entry = entries.only(book, :flattest)
  flattest = flattest_entry.gradient()
  if flattest < steepest {
    fail flattest_entry.mistake("1:{flattest} is steeper than the steepest slope, 1:{steepest}")
  }

  diameter = entries.only(book, :diameter).length_with_unit()
  wall_entry = entries.only(book, :wall)
  wall = wall_entry.length_with_unit()
  if 2 * wall >= diameter {
    fail wall_entry.mistake("a wall this thick leaves the pipe no bore")
  }

  Design {
    inlet: entries.only(book, :inlet).level(),
    steepest,
    flattest,
    cover: entries.only(book, :cover).length_with_unit(),
    pipe_height: diameter - wall,
    tolerance: entries.only(book, :tolerance).length_with_unit(),
    outlet: entries.optional(book, :outlet)?.level(),
    max_depth: entries.optional(book, :max_depth)?.length_with_unit(),
  }
}

// There's a peg for each peg line of the book, in order.
pub spec fn states_pegs(book: [Entry], setups: [ReducedSetup], pegs: [Peg]) -> Bool {
  lines = book.filter(entry => entry.keyword == :peg)
  pegs.size == lines.size and every at, peg in pegs { states_peg(lines[at], setups, peg) }
}

// Each peg has what the book asks for there, and no line is about a peg that's missing.
pub spec fn states_peg_limits(book: [Entry], pegs: [Peg]) -> Bool {
  (every peg in pegs { states_limits_at(book, peg) }) and every line in book {
    if line.keyword is :cover_at | :backdrop | :invert_at {
      any peg in pegs { peg.name == line.written_name() }
    }
  }
}

spec fn states_limits_at(book: [Entry], peg: Peg) -> Bool {
  states_cover(book, peg) and states_backdrop(book, peg) and states_given_level(book, peg)
}

spec fn states_cover(book: [Entry], peg: Peg) -> Bool {
  cover = peg.cover else return every line in book { not line.is_about(:cover_at, peg.name) }
  (any line in book { line.is_about(:cover_at, peg.name) }) and every line in book {
    if line.is_about(:cover_at, peg.name) { line.written_with_unit() == cover }
  }
}

spec fn states_backdrop(book: [Entry], peg: Peg) -> Bool {
  backdrop = peg.backdrop else return every line in book { not line.is_about(:backdrop, peg.name) }
  (any line in book { line.is_about(:backdrop, peg.name) }) and every line in book {
    if line.is_about(:backdrop, peg.name) { line.states_backdrop(backdrop) }
  }
}

spec fn states_given_level(book: [Entry], peg: Peg) -> Bool {
  given_level = peg.given_level
    else return every line in book { not line.is_about(:invert_at, peg.name) }
  (any line in book { line.is_about(:invert_at, peg.name) }) and every line in book {
    if line.is_about(:invert_at, peg.name) { line.written_meters() == given_level }
  }
}

// The peg has its line's name and distance, and the lowest and highest levels of that name.
spec fn states_peg(line: Entry, setups: [ReducedSetup], peg: Peg) -> Bool {
  line.written_name() == peg.name
    and line.written_meters() == peg.distance
    and points.is_highest_level(setups, peg.name, peg.highest_ground)
    and any point: Point {
      points.locates(setups, peg.name, point) and point.level == peg.ground
    }
}

fn read_pegs(book: [Entry], surveyed: Points) -> List<Peg> {
  claim if succeeds { states_pegs(book, surveyed.setups, result) }
  claim if succeeds { states_peg_limits(book, result) }

  // They go downstream, and no point is in two places.
  claim if succeeds {
    result.size >= 2 and every at in 1..result.size {
      result[at - 1].distance < result[at].distance
        and every earlier in 0..at { result[earlier].name != result[at].name }
    }
  }

  covers = entries.by_point(book, :cover_at)
  backdrops = entries.by_point(book, :backdrop)
  given_levels = entries.by_point(book, :invert_at)
  var pegs = List<Peg>(), names = Set<Text>()
  for done, entry in book {
    invariant states_pegs(book[..done], surveyed.setups, pegs)
    invariant every peg in pegs { names.has(peg.name) }
    invariant every name in names {
      any peg in pegs { peg.name == name }
    }

    invariant every peg in pegs { states_limits_at(book, peg) }

    if entry.keyword != :peg { continue }

    name = entry.point()
    if not names.add(name) { fail entry.mistake("{name} is already a peg") }

    distance = entry.length()
    if pegs.last() is some(previous) and distance <= previous.distance {
      fail entry.mistake("{name} has to be further along the run than {previous.name}")
    }

    ground = surveyed.extremes(name) catch e { fail entry.mistake(e.message) }
    pegs.push(Peg {
      name,
      distance,
      ground: ground.lowest.level,
      highest_ground: ground.highest_level,
      cover: covers.get(name)?.length_with_unit(),
      backdrop: backdrops.get(name)?.backdrop(),
      given_level: given_levels.get(name)?.level(),
    })
  }

  for entry in book {
    if entry.keyword is :cover_at | :backdrop | :invert_at and not names.has(entry.point()) {
      fail entry.mistake("{entry.point()} isn't a peg")
    }
  }

  if pegs.size < 2 {
    fail entries.Mistake {
      line: none,
      message: "a run needs two or more lines like \"peg P1 6.0\"",
    }
  }

  pegs
}
