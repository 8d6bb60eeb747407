// A junction, with everything that's worked out from it.
//
// A Plan can't be changed, and `Plan.of` is the only way to get one. So every edit makes a new
// Plan, and a table can't outlive the drawing that it came from.
import ./conflicts { Conflict, Route, Table }
import ./junction { Junction }

pub type Plan {
  pub readonly junction: Junction,
  // These are in the order of the junction's movements.
  pub readonly routes: List<Route>,
  pub readonly conflicts: Table,
}

pub fn Plan.empty() -> Plan { Plan { junction: Junction {}, routes: [], conflicts: [] } }

// Fails with a junction.Fault.
pub fn Plan.of(take drawn: Junction) -> Plan {
  drawn.check()
  routes =
    drawn.movements.map(movement => Route { band: drawn.band(movement), timing: movement.timing })
  Plan { junction: drawn, conflicts: conflicts.tabulate(routes), routes }
}

// The pause between the end of one movement's green and the start of another's, if they conflict.
pub fn Plan.seconds(self, ending: Size, starting: Size) -> Int? {
  @conflicts[ending][starting]?.pause.seconds
}
