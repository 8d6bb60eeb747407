// The table of conflicts: for each pair of movements that overlap, the pause in each direction.
import ./band { Band, Spot }
import ./pause { Meeting, Pause, Timing }
import ./space { Vector }

// All that the table needs to know of a movement.
pub data Route { band: Band, timing: Timing }

// `place` is the worst meeting point.
pub data Conflict { pause: Pause, place: Vector }

// The last user may have come the longest way to a spot, and the first may come the shortest.
fn meeting_at(spot: Spot) -> Meeting {
  Meeting { clearing: spot.first.most, arriving: spot.second.least }
}

fn conflict(ending: Route, starting: Route) -> Conflict? {
  spots = band.overlap(ending.band, starting.band)
  meetings = spots.map(spot => meeting_at(spot))
  found = try pause.between(ending.timing, starting.timing, meetings)
  worst = meetings.find(found.worst) else panic("the worst meeting is one of them")
  Conflict { pause: found, place: spots[worst].place }
}

// There's a row for each movement whose green ends, and a column for each whose green starts.
pub type Table = List<List<Conflict?>>

pub fn tabulate(routes: [Route]) -> Table {
  List.filled_by(routes.size, row => List.filled_by(routes.size, column => {
    if row == column { none } else { conflict(routes[row], routes[column]) }
  }))
}
