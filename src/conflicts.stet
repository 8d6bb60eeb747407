// The table of conflicts: for each pair of movements that overlap, the pause in each direction.
import ./band { Band, Spot }
import ./pause { Meeting, Pause, Timing }
import ./space { Vector }

// All that the table needs to know of a movement.
pub data Route { band: Band, timing: Timing }

// `place` is the worst meeting point.
pub data Conflict { pause: Pause, place: Vector }

// The last user may have come the longest way to a spot, and the first may come the shortest.
fn meeting_at(spot: Spot) -> Meeting {
  Meeting { clearing: spot.first.most, arriving: spot.second.least }
}

spec fn is_safe_at(seconds: Int, ending: Timing, starting: Timing, spot: Spot) -> Bool {
  pause.is_safe(seconds, ending, starting, Meeting {
    clearing: spot.first.most,
    arriving: spot.second.least,
  })
}

// There's a conflict exactly if there's a spot, and its pause is the least that's safe at them all.
pub spec fn is_right(cell: Conflict?, ending: Timing, starting: Timing, spots: [Spot]) -> Bool {
  found = cell else return spots.size == 0
  seconds = found.pause.seconds
  spots.size > 0
    and seconds >= 0
    and (every spot in spots { is_safe_at(seconds, ending, starting, spot) })
    and (seconds == 0 or any spot in spots { not is_safe_at(seconds - 1, ending, starting, spot) })
}

fn conflict(ending: Route, starting: Route) -> Conflict? {
  claim is_right(result, ending.timing, starting.timing, band.overlap(ending.band, starting.band))

  spots = band.overlap(ending.band, starting.band)
  meetings = spots.map(spot => meeting_at(spot))
  found = try pause.between(ending.timing, starting.timing, meetings)
  worst = meetings.find(found.worst) else panic("the worst meeting is one of them")
  Conflict { pause: found, place: spots[worst].place }
}

// There's a row for each movement whose green ends, and a column for each whose green starts.
pub type Table = List<List<Conflict?>>

pub fn tabulate(routes: [Route]) -> Table {
  claim result.size == routes.size and every row in result { row.size == routes.size }
  claim every i in 0..routes.size {
    every j in 0..routes.size {
      if i != j {
        is_right(
          result[i][j],
          routes[i].timing,
          routes[j].timing,
          band.overlap(routes[i].band, routes[j].band),
        )
      }
    }
  }

  List.filled_by(routes.size, row => List.filled_by(routes.size, column => {
    if row == column { none } else { conflict(routes[row], routes[column]) }
  }))
}
