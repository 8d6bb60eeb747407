// The table of conflicts: for each pair of movements that overlap, the pause in each direction.
import ./band { Band, Spot }
import ./pause { Meeting, Pause, Timing }
import ./space { Vector }

// All that the table needs to know of a movement.
pub data Route { band: Band, timing: Timing }

// `place` is the worst meeting point.
pub data Conflict { pause: Pause, place: Vector }

// The last user may have come the longest way to a spot, and the first may come the shortest.
fn meeting_at(spot: Spot) -> Meeting {
  Meeting { clearing: spot.first.most, arriving: spot.second.least }
}

spec fn is_safe_at(seconds: Int, ending: Timing, starting: Timing, spot: Spot) -> Bool {
  pause.is_safe(seconds, ending, starting, Meeting {
    clearing: spot.first.most,
    arriving: spot.second.least,
  })
}

// There's a pause exactly if there's a spot, and it's the least that's safe at them all.
pub spec fn is_least_safe(listed: Int?, ending: Timing, starting: Timing, spots: [Spot]) -> Bool {
  seconds = listed else return spots.size == 0
  spots.size > 0
    and seconds >= 0
    and (every spot in spots { is_safe_at(seconds, ending, starting, spot) })
    and (seconds == 0 or any spot in spots { not is_safe_at(seconds - 1, ending, starting, spot) })
}

// The place and the distances that are shown with a pause are those of a spot that calls for it.
spec fn is_explained(found: Conflict, ending: Timing, starting: Timing, spots: [Spot]) -> Bool {
  (seconds, worst) = (found.pause.seconds, found.pause.worst)
  any spot in spots {
    identical(spot.place, found.place)
      and worst.clearing == spot.first.most
      and worst.arriving == spot.second.least
      and (seconds == 0 or not is_safe_at(seconds - 1, ending, starting, spot))
  }
}

spec fn is_right(cell: Conflict?, ending: Timing, starting: Timing, spots: [Spot]) -> Bool {
  is_least_safe(cell?.pause.seconds, ending, starting, spots)
    and if cell is some(found) { is_explained(found, ending, starting, spots) }
}

fn conflict(ending: Timing, starting: Timing, spots: [Spot]) -> Conflict? {
  claim is_right(result, ending, starting, spots)

  meetings = spots.map(spot => meeting_at(spot))
  found = try pause.between(ending, starting, meetings)
  worst = meetings.find(found.worst) else panic("the worst meeting is one of them")
  Conflict { pause: found, place: spots[worst].place }
}

// `there` is the cell for the end of the first one's green, and `back` for the end of the second's.
pub spec fn are_right(there: Conflict?, back: Conflict?, first: Route, second: Route) -> Bool {
  spots = band.overlap(first.band, second.band)
  is_right(there, first.timing, second.timing, spots)
    and is_right(back, second.timing, first.timing, spots.map(spot => spot.swapped()))
}

// Both directions come from one list of spots. Where two paths barely overlap, a second search from
// the other side can round differently, and find none.
fn both_ways(first: Route, second: Route) -> (Conflict?, Conflict?) {
  claim are_right(result.0, result.1, first, second)
  claim (result.0 is none) == (result.1 is none)

  spots = band.overlap(first.band, second.band)
  (
    conflict(first.timing, second.timing, spots),
    conflict(second.timing, first.timing, spots.map(spot => spot.swapped())),
  )
}

// There's a row for each movement whose green ends, and a column for each whose green starts.
pub type Table = List<List<Conflict?>>

pub spec fn is_square(table: Table, size: Int) -> Bool {
  table.size == size and every row in table { row.size == size }
}

// A conflict is listed in both directions, and no movement conflicts with itself.
pub spec fn is_mutual(table: Table, size: Int) -> Bool {
  is_square(table, size) and every i in 0..size {
    table[i][i] is none and every j in 0..size { (table[i][j] is none) == (table[j][i] is none) }
  }
}

pub fn tabulate(routes: [Route]) -> Table {
  claim is_mutual(result, routes.size)
  claim every j in 0..routes.size {
    every i in 0..j { are_right(result[i][j], result[j][i], routes[i], routes[j]) }
  }

  pairs = List.filled_by(routes.size, j => List.filled_by(j, i => both_ways(routes[i], routes[j])))
  List.filled_by(routes.size, row => List.filled_by(routes.size, column => {
    if row < column {
      pairs[column][row].0
    } else if column < row {
      pairs[row][column].1
    } else {
      none
    }
  }))
}
