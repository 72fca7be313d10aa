// Groups cases by the columns that they really passed through.
import ./journey { Journey }

// `cases` holds positions in the list of journeys.
pub data PathGroup { path: List<Int>, cases: List<Int> }

pub fn group(journeys: [Journey]) -> List<PathGroup> {
  // Every case belongs to exactly one group, and is counted once.
  claim every case in 0..journeys.size { result.count(group => group.cases.has(case)) == 1 }
  claim result.sum(group => group.cases.size) == journeys.size

  // That group is the only one for the case's path.
  claim every group in result { is_sound(group, journeys) }
  claim every i in 0..result.size {
    every j in 0..i { result[i].path != result[j].path }
  }

  var groups = List<PathGroup>(), places = Map<List<Int>, Int>()
  for case, journey in journeys {
    invariant every path, place in places {
      0 <= place < groups.size and groups[place].path == path
    }

    invariant every place in 0..groups.size { places.get(groups[place].path) == place }
    invariant every group in groups { is_sound(group, journeys[..case]) }
    invariant every done in 0..case { groups.count(group => group.cases.has(done)) == 1 }

    path = journey.path()
    if places.get(path) is some(place) {
      groups[place].cases.push(case)
    } else {
      places[path] = groups.size
      groups.push(PathGroup { path, cases: [case] })
    }
  }

  groups
}

spec fn is_sound(group: PathGroup, journeys: [Journey]) -> Bool {
  group.cases.size > 0 and every case in group.cases {
    0 <= case < journeys.size and journeys[case].path() == group.path
  }
}
