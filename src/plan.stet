// Plans a drain from its book, and turns the chosen pipe into the staff readings that set it out.
import ./book
import ./entries { Entry }
import ./pipe { Inverts, Peg, Run }
import ./points { Point, Points }
import ./survey { ReducedSetup, Reduction, Sight }

// The setup that a peg is to be sighted from.
pub data Tripod { name: Text, line_of_sight: Int }

// The readings to aim for, with the staff standing on the invert or on top of the pipe.
pub data Aim { on_invert: Int, on_top: Int }

// `least_cover` is what's left if the pipe is set too high by the whole tolerance. `aim` is none
// if the ground at the peg is above the line of sight, so that the staff can't be seen.
// `lowered_by` is how much higher the invert would be if the book gave no levels.
pub data Target { invert: Int, least_cover: Int, aim: Aim?, lowered_by: Int }

// The two targets are the same unless the peg has a backdrop.
pub data Station { peg: Peg, tripod: Tripod, arriving: Target, leaving: Target }

spec fn Station.inverts(self) -> Inverts {
  Inverts { arriving: @arriving.invert, leaving: @leaving.invert }
}

// What the pipe is laid from, with a station for each peg. Only `plan_drain` can make one.
pub type Sheet {
  pub readonly reduction: Reduction,
  pub readonly design: pipe.Design,
  pub readonly stations: List<Station>,
}
  claim keeps_slopes(@design, @stations)

// Why there's no sheet. `blame` is none unless there would be one without the given levels.
pub data NoPipe { refusal: pipe.Refusal, blame: pipe.Blame? }

spec fn NoPipe.is_true_of(self, run: Run) -> Bool {
  @refusal.is_true_of(run)
    and if @blame is some(blame) {
      blame.is_true_of(run)
    } else {
      not pipe.has_pipe_without_given_levels(run)
    }
}

// `backsight` is the reading from a setup that was made after the survey, if there is one.
pub fn plan_drain(written: [Entry], backsight: Sight?) -> Sheet {
  // There's no plan unless the book's own loop closes.
  claim if succeeds { result.reduction == survey.reduce(book.read_survey(written)) }
  claim if succeeds { book.read_survey(written).closes() }
  claim if fails survey.ExcessiveError(refusal) { refusal.is_true_of(book.read_survey(written)) }

  claim if succeeds {
    pegs = result.stations.map(station => station.peg)
    book.states_design(written, result.design)
      and book.states_pegs(written, result.reduction.setups, pegs)
      and book.states_peg_limits(written, pegs)
  }

  claim if succeeds {
    every station in result.stations {
      is_tripod_for(result.reduction.setups, backsight, station.peg, station.tripod)
        and is_accurate(result.design, station)
    }
  }

  claim if succeeds {
    benchmark_level = book.read_survey(written).benchmark_level
    every station in result.stations { is_safe_by_every_sight(result, benchmark_level, station) }
  }

  // The pipe leaves each peg at exactly the level that the book gives for it.
  claim if succeeds { shows_given_levels(written, result.stations) }

  claim if succeeds and backsight is none {
    every station in result.stations {
      is_aimed_below_ground(result, station, station.arriving)
        and is_aimed_below_ground(result, station, station.leaving)
    }
  }

  // If any pipe fits the book's run, the sheet has the shallowest. If none does, the reason is
  // true.
  claim if run_of(written) returns run {
    (if succeeds {
      is_shallowest(run, result) and has_exact_moves(run, result.stations)
    })
      and (if fails NoPipe(failure) { failure.is_true_of(run) })
      and every other: List<Inverts> {
        if pipe.fits(run, other) { succeeds or fails points.NoLevel(_) }
      }
  }

  // That exception is only for a backsight on a point that has no level.
  claim if fails points.NoLevel(_) {
    setups = survey.reduce(book.read_survey(written)).setups
    backsight is some(sight) and every mark: Point { not points.locates(setups, sight.point, mark) }
  }

  // The pipe is never blamed for a book that has no run.
  claim if fails NoPipe(_) { run_of(written) returns _ }

  reduction = survey.reduce(book.read_survey(written))
  surveyed = Points(reduction)
  run = book.read_run(written, surveyed)
  tripods = if backsight is some(sight) {
    List.filled(run.pegs.size, new_tripod(surveyed, sight))
  } else {
    survey_tripods(reduction, surveyed, run.pegs)
  }

  stations = set_out(run, tripods)
  proof given_levels_are_shown(written, run, stations)

  // The cover holds by the lowest sight and the depth by the highest, so both do by every sight.
  prove every station in stations {
    pipe.keeps_cover(run.design, station.peg, station.peg.ground, station.inverts())
      and pipe.keeps_depth(run.design, station.peg.highest_ground, station.inverts())
      and points.is_highest_level(reduction.setups, station.peg.name, station.peg.highest_ground)
  }

  Sheet { reduction, design: run.design, stations }
}

spec fn run_of(written: [Entry]) -> Run fails entries.Mistake | survey.ExcessiveError {
  book.read_run(written, Points(survey.reduce(book.read_survey(written))))
}

spec fn is_shallowest(run: Run, sheet: Sheet) -> Bool {
  inverts = sheet.stations.map(station => station.inverts())
  sheet.design == run.design
    and sheet.stations.map(station => station.peg) == run.pegs
    and pipe.fits(run, inverts)
    and every other: List<Inverts> {
      if pipe.fits(run, other) { pipe.is_nowhere_above(other, inverts) }
    }
}

// Each invert is below the one that would be chosen with no given levels by just its `lowered_by`,
// and none is above.
spec fn has_exact_moves(run: Run, stations: [Station]) -> Bool {
  any without_given: List<Inverts> {
    pipe.is_choice_without_given_levels(run, without_given)
      and without_given.size == stations.size
      and every at, station in stations {
        station.arriving.is_lowered_from(without_given[at].arriving)
          and station.leaving.is_lowered_from(without_given[at].leaving)
      }
  }
}

spec fn Target.is_lowered_from(self, level: Int) -> Bool {
  @lowered_by >= 0 and @invert + @lowered_by == level
}

spec fn shows_given_levels(written: [Entry], stations: [Station]) -> Bool {
  every line in written {
    if line.keyword == :invert_at { shows_given_level(stations, line) }
  }
}

spec fn shows_given_level(stations: [Station], line: Entry) -> Bool {
  any station in stations {
    station.peg.name == line.written_name()
      and line.written_meters() == station.leaving.invert
      and (station.peg.backdrop is not none or station.arriving.invert == station.leaving.invert)
  }
}

proof fn given_levels_are_shown(written: [Entry], run: Run, stations: [Station]) {
  require book.states_peg_limits(written, run.pegs)
  require pipe.fits(run, stations.map(station => station.inverts()))
  require every at, station in stations { station.peg == run.pegs[at] }
  claim shows_given_levels(written, stations)

  prove every at, peg in run.pegs {
    stations[at].peg == peg
      and (peg.given_level is none or peg.given_level == stations[at].leaving.invert)
      and (peg.backdrop is not none or stations[at].arriving.invert == stations[at].leaving.invert)
  }
}

// Whichever sight on the peg was the right one, the pipe has its cover and isn't too deep. For the
// benchmark, it's the stated level that counts.
spec fn is_safe_by_every_sight(sheet: Sheet, benchmark_level: Int, station: Station) -> Bool {
  setups = sheet.reduction.setups
  if station.peg.name == setups[0].sights.back.point {
    return is_safe_under(sheet.design, benchmark_level, station)
  }

  every setup in setups {
    every sight in setup.sights.forward_sights() {
      if sight.point == station.peg.name {
        is_safe_under(sheet.design, setup.line_of_sight - sight.reading, station)
      }
    }
  }
}

spec fn is_safe_under(design: pipe.Design, ground: Int, station: Station) -> Bool {
  pipe.keeps_cover(design, station.peg, ground, station.inverts())
    and pipe.keeps_depth(design, ground, station.inverts())
}

// This is what the contractor could check with no levels at all. From the setup that's named, the
// staff reads more on top of the pipe than it did on the peg, by at least the cover and tolerance.
spec fn is_aimed_below_ground(sheet: Sheet, station: Station, target: Target) -> Bool {
  aim = target.aim else return false
  any index, setup in sheet.reduction.setups {
    station.tripod.name == "{index + 1}" and any sight in setup.sights.forward_sights() {
      sight.point == station.peg.name
        and aim.on_top - sight.reading
          >= pipe.required_cover(sheet.design, station.peg) + sheet.design.tolerance
    }
  }
}

// A new setup looks along its backsight's reading above that point's corrected level. Without one,
// the tripod is the setup that sighted the peg, with the number that it has in the reduced book.
spec fn is_tripod_for(setups: [ReducedSetup], backsight: Sight?, peg: Peg, tripod: Tripod) -> Bool {
  if backsight is some(sight) { return is_new_tripod(setups, sight, tripod) }

  any point: Point {
    points.locates(setups, peg.name, point)
      and tripod.name == "{point.setup + 1}"
      and setups.get(point.setup)?.line_of_sight == tripod.line_of_sight
  }
}

spec fn is_new_tripod(setups: [ReducedSetup], backsight: Sight, tripod: Tripod) -> Bool {
  tripod.name == "new" and any mark: Point {
    points.locates(setups, backsight.point, mark)
      and tripod.line_of_sight - backsight.reading == mark.level
  }
}

// The setups that the pegs were surveyed from.
fn survey_tripods(reduction: Reduction, surveyed: Points, pegs: [Peg]) -> List<Tripod> {
  proved require surveyed.setups == reduction.setups
  proved require every peg in pegs {
    any point: Point { points.locates(reduction.setups, peg.name, point) }
  }

  claim succeeds
    and result.size == pegs.size
    and every at, peg in pegs { is_tripod_for(reduction.setups, none, peg, result[at]) }

  pegs.map(peg => {
    index = surveyed.extremes(peg.name).lowest.setup
    Tripod { name: "{index + 1}", line_of_sight: reduction.setups[index].line_of_sight }
  })
}

// A setup that was made after the survey.
fn new_tripod(surveyed: Points, backsight: Sight) -> Tripod {
  claim if succeeds { is_new_tripod(surveyed.setups, backsight, result) }
  claim if fails {
    every mark: Point { not points.locates(surveyed.setups, backsight.point, mark) }
  }

  mark = surveyed.extremes(backsight.point).lowest
  Tripod { name: "new", line_of_sight: mark.level + backsight.reading }
}

// Plans the run, given a tripod for each peg.
fn set_out(run: Run, tripods: [Tripod]) -> List<Station> {
  require tripods.size == run.pegs.size
  claim if succeeds { pipe.fits(run, result.map(station => station.inverts())) }
  claim every other: List<Inverts> {
    if pipe.fits(run, other) {
      succeeds and pipe.is_nowhere_above(other, result.map(station => station.inverts()))
    }
  }

  claim if succeeds {
    every at, station in result {
      station.peg == run.pegs[at]
        and station.tripod == tripods[at]
        and is_accurate(run.design, station)
    }
  }

  claim if succeeds { keeps_slopes(run.design, result) }
  claim if succeeds { has_exact_moves(run, result) }

  // Waste runs downhill, even from an end that was set low to one that was set high.
  claim if succeeds {
    every at in 1..result.size {
      result[at - 1].leaving.invert - run.design.tolerance
        > result[at].arriving.invert + run.design.tolerance
    }
  }

  // Nor does it ever have to climb out of a chamber.
  claim if succeeds {
    every station in result {
      station.peg.backdrop is none
        or station.arriving.invert - run.design.tolerance
          >= station.leaving.invert + run.design.tolerance
    }
  }

  // The cover that's reported is never short.
  claim if succeeds {
    every station in result {
      min(station.arriving.least_cover, station.leaving.least_cover)
        >= pipe.required_cover(run.design, station.peg)
    }
  }

  // No reading is on a part of the staff that's hidden in the trench, or below its foot.
  claim if succeeds {
    every station in result {
      is_readable(run.design, station.peg, station.arriving)
        and is_readable(run.design, station.peg, station.leaving)
    }
  }

  claim if fails NoPipe(failure) { failure.is_true_of(run) }

  inverts = pipe.choose_inverts(run) catch refusal {
    fail NoPipe { refusal, blame: blame_for(run) }
  }

  without_given: [Inverts] = if run.has_given_levels() {
    pipe.choose_without_given_levels(run)
  } else {
    inverts
  }

  prove pipe.fits_without_given_levels(run, inverts)
  prove pipe.is_choice_without_given_levels(run, without_given)
  List.filled_by(inverts.size, at => {
    station_at(run.design, run.pegs[at], inverts[at], without_given[at], tripods[at])
  })
}

// A run with no given levels has none to blame, so it's spared the search.
fn blame_for(run: Run) -> pipe.Blame? {
  if run.has_given_levels() and pipe.find_blame(run) is :blamed(blame) { blame } else { none }
}

spec fn is_readable(design: pipe.Design, peg: Peg, target: Target) -> Bool {
  aim = target.aim else return true
  aim.on_invert >= peg.ground - target.invert and aim.on_top >= pipe.required_cover(design, peg)
}

pub spec fn is_accurate(design: pipe.Design, station: Station) -> Bool {
  is_accurate_target(design, station, station.arriving)
    and is_accurate_target(design, station, station.leaving)
}

// The cover that's reported is exact, and laying the pipe to either reading puts it at its planned
// level. A peg has readings if, and only if, it's in sight.
spec fn is_accurate_target(design: pipe.Design, station: Station, target: Target) -> Bool {
  line_of_sight = station.tripod.line_of_sight
  top = target.invert + design.pipe_height
  if top + design.tolerance + target.least_cover != station.peg.ground { return false }

  aim = target.aim else return line_of_sight < station.peg.ground
  line_of_sight >= station.peg.ground
    and line_of_sight - aim.on_invert == target.invert
    and line_of_sight - aim.on_top == top
}

// The stations go downstream, and each section between them keeps its slope.
pub spec fn keeps_slopes(design: pipe.Design, stations: [Station]) -> Bool {
  every at in 1..stations.size {
    length = stations[at].peg.distance - stations[at - 1].peg.distance
    length > 0
      and pipe.keeps_slope(
        design,
        length,
        stations[at - 1].leaving.invert - stations[at].arriving.invert,
      )
  }
}

fn station_at(
  design: pipe.Design,
  peg: Peg,
  inverts: Inverts,
  without_given: Inverts,
  tripod: Tripod,
) -> Station {
  Station {
    peg,
    tripod,
    arriving: target_at(design, peg, inverts.arriving, without_given.arriving, tripod),
    leaving: target_at(design, peg, inverts.leaving, without_given.leaving, tripod),
  }
}

fn target_at(
  design: pipe.Design,
  peg: Peg,
  invert: Int,
  without_given: Int,
  tripod: Tripod,
) -> Target {
  top = invert + design.pipe_height
  aim: Aim? = if tripod.line_of_sight < peg.ground {
    none
  } else {
    Aim { on_invert: tripod.line_of_sight - invert, on_top: tripod.line_of_sight - top }
  }

  Target {
    invert,
    least_cover: peg.ground - top - design.tolerance,
    aim,
    lowered_by: without_given - invert,
  }
}
