// A given level is one that an `invert-at` line sets. This finds the pipe that would be chosen
// without them, to show what they moved.
part of pipe

pub fn Run.has_given_levels(self) -> Bool { @pegs.any(peg => peg.given_level is not none) }

// The inverts that would be chosen if no levels were given, for a run that has a pipe with them.
pub fn choose_without_given_levels(run: Run) -> List<Inverts> {
  claim is_choice_without_given_levels(run, result)

  without_given = Run {
    design: run.design,
    pegs: run.pegs.map(peg => Peg { ..peg, given_level: none }),
  }

  prove every pipe: List<Inverts> {
    fits(without_given, pipe) == fits_without_given_levels(run, pipe)
  }

  choose_inverts(without_given) catch _ {
    panic("a pipe that meets the given levels fits without them")
  }
}

// This would be the shallowest pipe that fits, if no levels were given.
pub spec fn is_choice_without_given_levels(run: Run, pipe: [Inverts]) -> Bool {
  fits_without_given_levels(run, pipe) and every other: List<Inverts> {
    if fits_without_given_levels(run, other) { is_nowhere_above(other, pipe) }
  }
}

// Take the pipe that's chosen with no given levels, and write those levels in by pen. If that pipe
// fits, it's the plan, so no other invert has moved.
pub proof fn others_keep_their_inverts(run: Run, without_given: Run, amended: List<Inverts>) {
  require is_without_given_levels(run, without_given)
  claim if choose_inverts(without_given) returns chosen {
    if is_amended(run.pegs, chosen, amended) and fits(run, amended) {
      choose_inverts(run) returns planned and planned == amended
    }
  }

  prove every pipe: List<Inverts> {
    if fits(run, pipe) { fits(without_given, pipe) }
  } by {
    still_fits(run, without_given, pipe)
  }

  prove every chosen: List<Inverts> {
    every pipe: List<Inverts> {
      if is_amended(run.pegs, chosen, amended)
          and fits(run, pipe)
          and is_nowhere_above(amended, pipe)
          and is_nowhere_above(pipe, chosen) {
        pipe == amended
      }
    }
  }
}

spec fn is_without_given_levels(run: Run, without_given: Run) -> Bool {
  without_given.design == run.design
    and without_given.pegs == run.pegs.map(peg => Peg { ..peg, given_level: none })
}

spec fn is_amended(pegs: [Peg], chosen: [Inverts], amended: [Inverts]) -> Bool {
  chosen.size == pegs.size
    and amended.size == pegs.size
    and every at, peg in pegs { amended[at] == with_given_level(peg, chosen[at]) }
}

spec fn with_given_level(peg: Peg, inverts: Inverts) -> Inverts {
  given = peg.given_level else return inverts
  Inverts { arriving: if peg.backdrop is none { given } else { inverts.arriving }, leaving: given }
}
