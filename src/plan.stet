// Turns the chosen pipe into the staff readings that set it out.
import ./lengths { Length }
import ./pipe { Peg, Run }
import ./points { Point, Points }
import ./survey { Reduction }

// The setup that a peg is to be sighted from.
pub data Tripod { name: Text, line_of_sight: Int }

// The readings to aim for, with the staff standing on the invert or on top of the pipe.
pub data Aim { on_invert: Int, on_top: Int }

// `least_cover` is what's left if the pipe is set too high by the whole tolerance. `aim` is none
// if the ground at the peg is above the line of sight, so that the staff can't be seen.
pub data Station { peg: Peg, invert: Int, least_cover: Int, tripod: Tripod, aim: Aim? }

// The setups that the pegs were surveyed from.
pub fn survey_tripods(reduction: Reduction, surveyed: Points, pegs: [Peg]) -> List<Tripod> {
  pegs.map(peg => {
    index = surveyed.find(peg.name).setup
    Tripod { name: "{index + 1}", line_of_sight: reduction.setups[index].line_of_sight }
  })
}

// A setup that was made after the survey, with this backsight reading on `mark`.
pub fn new_tripod(mark: Point, reading: Length) -> Tripod {
  Tripod { name: "new", line_of_sight: mark.level + reading }
}

// Plans the run, given a tripod for each peg.
pub fn set_out(run: Run, tripods: [Tripod]) -> List<Station> {
  require tripods.size == run.pegs.size
  claim if succeeds { pipe.fits(run, result.map(station => station.invert)) }
  claim every other: List<Int> {
    if pipe.fits(run, other) {
      succeeds and pipe.is_nowhere_above(other, result.map(station => station.invert))
    }
  }

  claim if succeeds {
    every at, station in result {
      station.peg == run.pegs[at]
        and station.tripod == tripods[at]
        and is_accurate(run.design, station)
    }
  }

  claim if succeeds { keeps_slopes(run.design, result) }

  // Waste runs downhill, even from an end that was set low to one that was set high.
  claim if succeeds {
    every at in 1..result.size {
      result[at - 1].invert - run.design.tolerance > result[at].invert + run.design.tolerance
    }
  }

  // The cover that's reported is never short.
  claim if succeeds {
    every station in result { station.least_cover >= run.design.cover }
  }

  // No reading is on a part of the staff that's hidden in the trench, or below its foot.
  claim if succeeds {
    every station in result {
      if station.aim is some(aim) {
        aim.on_invert >= station.peg.ground - station.invert and aim.on_top >= run.design.cover
      }
    }
  }

  claim if fails pipe.SectionTooShort(refusal) { refusal.is_true_of(run) }
  claim if fails pipe.InletTooHigh(refusal) { refusal.is_true_of(run) }

  inverts = pipe.choose_inverts(run)
  List.filled_by(inverts.size, at => station_at(run.design, run.pegs[at], inverts[at], tripods[at]))
}

// The cover that's reported is exact, and laying the pipe to either reading puts it at its planned
// level. A peg has readings if, and only if, it's in sight.
pub spec fn is_accurate(design: pipe.Design, station: Station) -> Bool {
  line_of_sight = station.tripod.line_of_sight
  top = station.invert + design.pipe_height
  if top + design.tolerance + station.least_cover != station.peg.ground { return false }

  aim = station.aim else return line_of_sight < station.peg.ground
  line_of_sight >= station.peg.ground
    and line_of_sight - aim.on_invert == station.invert
    and line_of_sight - aim.on_top == top
}

// The stations go downstream, and each section between them keeps its slope.
pub spec fn keeps_slopes(design: pipe.Design, stations: [Station]) -> Bool {
  every at in 1..stations.size {
    length = stations[at].peg.distance - stations[at - 1].peg.distance
    length > 0 and pipe.keeps_slope(design, length, stations[at - 1].invert - stations[at].invert)
  }
}

fn station_at(design: pipe.Design, peg: Peg, invert: Int, tripod: Tripod) -> Station {
  top = invert + design.pipe_height
  aim: Aim? = if tripod.line_of_sight < peg.ground {
    none
  } else {
    Aim { on_invert: tripod.line_of_sight - invert, on_top: tripod.line_of_sight - top }
  }

  Station { peg, invert, least_cover: peg.ground - top - design.tolerance, tripod, aim }
}
