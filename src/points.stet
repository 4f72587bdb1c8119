// Finds a surveyed point's corrected level by its name.
import ./lengths { meters }
import ./survey { Reduction }

// `setup` is the index of the setup that the level was measured from.
pub data Point { level: Int, setup: Size }

// A loop that comes back the way it went sights some points more than once.
pub type Points { sightings: Map<Text, List<Point>> }

pub data NoLevel { message: Text }

pub fn Points.new(reduction: Reduction) -> Points {
  var sightings = Map<Text, List<Point>>()
  for index, setup in reduction.setups {
    fore = setup.sights.fore
    for sight in setup.sights.intermediates + [fore] {
      point = Point { level: setup.level_of(sight), setup: index }
      sightings.get_or_insert(sight.point, []).push(point)
    }

    // The closing sight gives the benchmark its stated level, whatever a check on the way made it.
    if index == reduction.setups.size - 1 {
      sightings[fore.point] = [Point { level: setup.level_of(fore), setup: index }]
    }
  }

  Points { sightings }
}

// If a point's sightings disagree, only the contractor can say which to trust.
pub fn Points.find(self, name: Str) -> Point {
  sightings = @sightings.get(name) else fail NoLevel { message: "no reading was taken on {name}" }
  first = sightings[0]
  if sightings.first_where(sighting => sighting.level != first.level) is some(other) {
    fail NoLevel {
      message: "{name} has two levels, {meters(first.level)} and {meters(other.level)}. "
        + "Rename the sight that was only a check.",
    }
  }

  first
}
