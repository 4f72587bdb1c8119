// Finds a surveyed point's corrected levels by its name.
import ./survey { ReducedSetup, Reduction, Sight }

// `setup` is the index of the setup that the level was measured from.
pub data Point { level: Int, setup: Size }

// A point's sightings have passed their checks, but may differ. The lowest never flatters the
// cover, and the highest never flatters the depth.
pub data Extremes { lowest: Point, highest_level: Int }

// A loop that comes back the way it went sights some points more than once.
pub type Points {
  sightings: Map<Text, List<Point>>,
  pub readonly setups: ProofOnly<List<ReducedSetup>>,
}
  claim @setups.size > 0 and has_only_sightings(@sightings, @setups)
  claim every index, setup in @setups {
    every sight in setup.sights.forward_sights() {
      sight.point == closing_point(@setups) or has_sighting(@sightings, index, setup, sight)
    }
  }
  claim @sightings.get(closing_point(@setups)) is some([point]) and is_closing(@setups, point)

pub data NoLevel { message: Text }

// `point` has the level and the setup of this name. For the benchmark, they're those of the closing
// sight. For any other name, no sight on it gives a lower level, and no earlier setup gives that
// one.
pub spec fn locates(setups: [ReducedSetup], name: Str, point: Point) -> Bool {
  if setups.is_empty() { return false }
  if name == closing_point(setups) { return is_closing(setups, point) }

  is_sighting(setups, name, point) and every index, setup in setups {
    every sight in setup.sights.forward_sights() {
      if sight.point == name {
        level = setup.line_of_sight - sight.reading
        level > point.level or (level == point.level and index >= point.setup)
      }
    }
  }
}

// A sight on this name gives this level, and none gives a higher one. For the benchmark, only the
// closing sight counts.
pub spec fn is_highest_level(setups: [ReducedSetup], name: Str, level: Int) -> Bool {
  last = setups.last() else return false
  if name == closing_point(setups) { return gives_level(last, last.sights.fore, level) }

  (any point: Point { point.level == level and is_sighting(setups, name, point) })
    and every setup in setups {
      every sight in setup.sights.forward_sights() {
        if sight.point == name { setup.line_of_sight - sight.reading <= level }
      }
    }
}

spec fn closing_point(setups: [ReducedSetup]) -> Str { setups.last()?.sights.fore.point else "" }

spec fn is_closing(setups: [ReducedSetup], point: Point) -> Bool {
  last = setups.last() else return false
  point.setup == setups.size - 1 and gives_level(last, last.sights.fore, point.level)
}

// The point's setup took a reading on this name, which gives the point's level.
spec fn is_sighting(setups: [ReducedSetup], name: Str, point: Point) -> Bool {
  setup = setups.get(point.setup) else return false
  any sight in setup.sights.forward_sights() {
    sight.point == name and gives_level(setup, sight, point.level)
  }
}

spec fn gives_level(setup: ReducedSetup, sight: Sight, level: Int) -> Bool {
  level + sight.reading == setup.line_of_sight
}

// Each name's list has one or more sightings of it.
spec fn has_only_sightings(sightings: Map<Text, List<Point>>, setups: [ReducedSetup]) -> Bool {
  every name, points in sightings {
    points.size > 0 and every point in points { is_sighting(setups, name, point) }
  }
}

spec fn has_sighting(
  sightings: Map<Text, List<Point>>,
  index: Int,
  setup: ReducedSetup,
  sight: Sight,
) -> Bool {
  points = sightings.get(sight.point) else return false
  any point in points {
    point.setup == index and gives_level(setup, sight, point.level)
  }
}

pub fn Points.new(reduction: Reduction) -> Points {
  claim result.setups == reduction.setups

  var sightings = Map<Text, List<Point>>()
  for index, setup in reduction.setups {
    invariant has_only_sightings(sightings, reduction.setups)
    invariant every done in 0..index {
      every sight in reduction.setups[done].sights.forward_sights() {
        has_sighting(sightings, done, reduction.setups[done], sight)
      }
    }

    for at in 0..setup.sights.intermediates.size + 1 {
      invariant has_only_sightings(sightings, reduction.setups)
      invariant every done in 0..index {
        every earlier in reduction.setups[done].sights.forward_sights() {
          has_sighting(sightings, done, reduction.setups[done], earlier)
        }
      }

      invariant every done in 0..at {
        has_sighting(sightings, index, setup, setup.sights.forward_sights()[done])
      }

      sight = setup.sights.forward_sight(at)
      point = Point { level: setup.level_of(sight), setup: index }
      sightings.get_or_insert(sight.point, []).push(point)
    }
  }

  // The closing sight gives the benchmark its stated level, whatever a check on the way made it.
  last = reduction.setups.size - 1
  closing = reduction.setups[last]
  fore = closing.sights.fore
  sightings[fore.point] = [Point { level: closing.level_of(fore), setup: last }]

  Points { sightings, setups: proof_only(reduction.setups) }
}

pub fn Points.extremes(self, name: Str) -> Extremes {
  claim succeeds == any setup in @setups {
    any sight in setup.sights.forward_sights() { sight.point == name }
  }

  claim if succeeds { locates(@setups, name, result.lowest) }
  claim if succeeds { is_highest_level(@setups, name, result.highest_level) }
  claim every point: Point {
    if locates(@setups, name, point) { succeeds and result.lowest == point }
  }

  sightings = @sightings.get(name) else fail NoLevel { message: "no reading was taken on {name}" }
  lowest = sightings.min_by(sighting => (sighting.level, sighting.setup))
    else panic("every name has a sighting")
  highest = sightings.max_by(sighting => sighting.level) else panic("every name has a sighting")
  Extremes { lowest, highest_level: highest.level }
}
