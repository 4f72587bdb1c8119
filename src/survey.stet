// Reduces a loop of staff readings to levels, by the height of collimation method.
import ./lengths { Length, Level }

pub data Sight { point: Text, reading: Length }

// One position of the tripod. Its backsight is on the point of the previous setup's foresight.
pub data Setup { back: Sight, intermediates: List<Sight>, fore: Sight }

// A loop of setups, which starts and ends on the benchmark.
pub data Survey { benchmark_level: Level, closing_limit: Length, setups: List<Setup> }
  where setups.size > 0

// `line_of_sight` is the level that the instrument looks along. It includes this setup's
// correction, and those of the setups before it.
pub data ReducedSetup { sights: Setup, correction: Int, line_of_sight: Int }

// A survey that closed. Only `reduce` can make one, so a bad loop's levels are never used.
pub type Reduction {
  pub readonly closing_error: Int,
  pub readonly closing_limit: Length,
  pub readonly setups: List<ReducedSetup>,
}
  claim -@closing_limit <= @closing_error <= @closing_limit
  claim @closing_error + @setups.sum(setup => setup.correction) == 0
  claim @setups.size > 0

// A sight on a point that was sighted before. `setup` is the index of its setup.
pub data Check { setup: Size, point: Text, is_on_benchmark: Bool }

// `check` is none if the error is the loop's own.
pub data ExcessiveError { error: Int, closing_limit: Length, check: Check? = none }

// The level of the backsight's point, which this setup's correction doesn't move.
pub fn ReducedSetup.starting_level(self) -> Int {
  @line_of_sight - @correction - @sights.back.reading
}

// The corrected level of one of this setup's intermediate sights, or of its foresight.
pub fn ReducedSetup.level_of(self, sight: Sight) -> Int {
  claim result + sight.reading == @line_of_sight

  @line_of_sight - sight.reading
}

// The backsights' total less the foresights', which is 0 for a loop that was read perfectly.
pub spec fn misclosure(setups: [Setup]) -> Int {
  setups.sum(setup => setup.back.reading) - setups.sum(setup => setup.fore.reading)
}

// All of a setup's sights but its backsight, in the book's order.
pub spec fn Setup.forward_sights(self) -> [Sight] { @intermediates + [@fore] }

// One of those, without copying them all.
pub fn Setup.forward_sight(self, index: Int) -> read Sight {
  require 0 <= index <= @intermediates.size
  claim result == @forward_sights()[index]

  if index < @intermediates.size { @intermediates[index] } else { @fore }
}

// How far above the benchmark this setup's sight puts its point, before any correction.
spec fn raw_height(setups: [Setup], at: Int, sight: Sight) -> Int {
  require 0 <= at < setups.size

  misclosure(setups[..at]) + setups[at].back.reading - sight.reading
}

// That height by the point's first sight, or none if it was never sighted.
spec fn Survey.first_height(self, point: Str) -> Int? {
  if point == @setups[0].back.point { return 0 }

  at = try @setups.find_where(setup => setup.forward_sights().any(sight => sight.point == point))
  first = try @setups[at].forward_sights().first_where(sight => sight.point == point)
  raw_height(@setups, at, first)
}

// This setup's sight is within the limit of the first one on its point.
spec fn Survey.agrees(self, at: Int, sight: Sight) -> Bool {
  require 0 <= at < @setups.size

  first = @first_height(sight.point) else return false
  -@closing_limit <= raw_height(@setups, at, sight) - first <= @closing_limit
}

// The return to the starting mark is within the limit, and so is every check on the way.
pub spec fn Survey.closes(self) -> Bool {
  -@closing_limit <= misclosure(@setups) <= @closing_limit
    and every at in 0..@setups.size { @passes_checks(at) }
}

spec fn Survey.passes_checks(self, at: Int) -> Bool {
  require 0 <= at < @setups.size

  every sight in @setups[at].forward_sights() { @agrees(at, sight) }
}

// The error is over the survey's limit. It's the loop's own if that one is, and otherwise that of
// the book's first bad check, which is the one that's named.
pub spec fn ExcessiveError.is_true_of(self, survey: Survey) -> Bool {
  if @closing_limit != survey.closing_limit { return false }
  if -@closing_limit <= @error <= @closing_limit { return false }

  check = @check else return @error == misclosure(survey.setups)
  -@closing_limit <= misclosure(survey.setups) <= @closing_limit
    and survey.first_goes_wrong_at(check, @error)
}

// This check has this error, and all the sights before it are good.
spec fn Survey.first_goes_wrong_at(self, check: Check, error: Int) -> Bool {
  sights = @setups.get(check.setup)?.forward_sights() else return false
  first = @first_height(check.point) else return false
  check.is_on_benchmark == (check.point == @setups[0].back.point)
    and (every at in 0..check.setup { @passes_checks(at) })
    and any index, sight in sights {
      sight.point == check.point
        and error == raw_height(@setups, check.setup, sight) - first
        and every earlier in 0..index { @agrees(check.setup, sights[earlier]) }
    }
}

// A later slip can cancel an earlier one, so a loop that closes doesn't excuse a bad check.
fn Survey.refuse_bad_checks(self) {
  proved require -@closing_limit <= misclosure(@setups) <= @closing_limit
  claim succeeds == every at in 0..@setups.size { @passes_checks(at) }
  claim if fails ExcessiveError(refusal) { refusal.is_true_of(self) }

  benchmark = @setups[0].back.point
  var first_heights = Map<Str, Int>(), rise = 0
  first_heights[benchmark] = 0
  for at, setup in @setups {
    invariant rise == misclosure(@setups[..at])
    invariant every done in 0..at { @passes_checks(done) }
    invariant first_heights.has(benchmark)
    invariant every point, height in first_heights { @first_height(point) == height }
    invariant every done in 0..at {
      every sight in @setups[done].forward_sights() { first_heights.has(sight.point) }
    }

    for index in 0..setup.intermediates.size + 1 {
      invariant first_heights.has(benchmark)
      invariant every point, height in first_heights { @first_height(point) == height }
      invariant every done in 0..at {
        every earlier in @setups[done].forward_sights() { first_heights.has(earlier.point) }
      }

      invariant every done in 0..index { first_heights.has(setup.forward_sights()[done].point) }
      invariant every done in 0..index { @agrees(at, setup.forward_sights()[done]) }

      sight = setup.forward_sight(index)
      height = rise + setup.back.reading - sight.reading
      error = height - first_heights.get_or_insert(sight.point, height)
      if error.abs() > @closing_limit {
        check = Check { setup: at, point: sight.point, is_on_benchmark: sight.point == benchmark }
        fail ExcessiveError { error, closing_limit: @closing_limit, check }
      }
    }

    rise += setup.back.reading - setup.fore.reading
  }
}

// Returns a correction for each setup. Rounding the running total, and not each share, spaces the
// odd millimeters out along the loop.
fn spread(closing_error: Int, setup_count: Size) -> List<Int> {
  require setup_count > 0
  claim result.size == setup_count
  claim closing_error + result.sum() == 0

  // Each is an equal share, rounded down or up.
  claim every share in result {
    -setup_count < share * setup_count + closing_error < setup_count
  }

  var corrections = List<Int>(), carry = setup_count / 2
  for done in 0..setup_count {
    invariant corrections.size == done and 0 <= carry < setup_count
    invariant corrections.sum() * setup_count + carry == setup_count / 2 - closing_error * done

    due = carry - closing_error
    corrections.push(due.floor_div(setup_count))
    carry = due.floor_mod(setup_count)
  }

  corrections
}

pub fn reduce(take survey: Survey) -> Reduction {
  claim succeeds == survey.closes()
  claim if fails ExcessiveError(refusal) { refusal.is_true_of(survey) }

  claim if succeeds {
    result.closing_error == misclosure(survey.setups)
      and result.closing_limit == survey.closing_limit
      and result.setups.map(setup => setup.sights) == survey.setups
  }

  claim if succeeds {
    every a in result.setups {
      every b in result.setups { a.correction - b.correction <= 1 }
    }
  }

  claim if succeeds { is_carried_from(survey.benchmark_level, result.setups) }

  // A change point has the same level in both of its setups.
  claim if succeeds {
    every at, setup in result.setups {
      setup.starting_level() == level_after(survey.benchmark_level, result.setups[..at])
    }
  }

  // The corrected loop comes back to exactly the level that it left.
  claim if succeeds {
    level_after(survey.benchmark_level, result.setups) == survey.benchmark_level
  }

  closing_limit = survey.closing_limit
  closing_error = survey.setups.sum(setup => setup.back.reading - setup.fore.reading)
  if closing_error.abs() > closing_limit {
    fail ExcessiveError { error: closing_error, closing_limit }
  }

  survey.refuse_bad_checks()

  corrections = spread(closing_error, survey.setups.size)
  var setups = List<ReducedSetup>(), level: Int = survey.benchmark_level
  spec whole = survey
  for at, sights in take survey.setups {
    invariant setups.map(setup => setup.correction) == corrections[..at]
    invariant level == level_after(whole.benchmark_level, setups)
    invariant level
      == whole.benchmark_level + misclosure(whole.setups[..at]) + corrections[..at].sum()

    correction = corrections[at]
    line_of_sight = level + sights.back.reading + correction
    setups.push(ReducedSetup { sights, correction, line_of_sight })
    level = line_of_sight - sights.fore.reading
  }

  Reduction { closing_error, closing_limit, setups }
}

// The level of the last foresight's point.
spec fn level_after(start: Int, setups: [ReducedSetup]) -> Int {
  last = setups.last() else return start
  last.line_of_sight - last.sights.fore.reading
}

// Each line of sight is its corrected backsight above the point where the last setup ended.
spec fn is_carried_from(start: Int, setups: [ReducedSetup]) -> Bool {
  every at, setup in setups {
    setup.line_of_sight
      == level_after(start, setups[..at]) + setup.sights.back.reading + setup.correction
  }
}
