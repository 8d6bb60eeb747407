// A junction, with everything that's worked out from it.
//
// A Plan can't be changed, and unless it's empty it comes from `Plan.of`. So every edit makes a new
// Plan, and a table can't outlive the drawing that it came from.
import ./band { Spot }
import ./conflicts { Conflict, Route, Table }
import ./cycle { Cycle }
import ./cycle_rules
import ./junction { Junction, Name, SetLength, Yield }
import ./space { Vector }
import ./stages { Removal }

pub type Plan {
  pub readonly junction: Junction,
  // These are in the order of the junction's movements.
  pub readonly routes: List<Route>,
  pub readonly conflicts: Table,
  // The movements that had to be taken out of stages to make this plan.
  pub readonly removals: List<Removal>,
  // None if there are no stages.
  pub readonly cycle: Cycle?,
}
  claim @junction.makes_sense()
  claim @routes.size == @junction.movements.size and conflicts.is_mutual(@conflicts, @routes.size)

  // Each band is made from the points, the width and the stop line that the junction has now.
  claim every i, route in @routes {
    junction.is_band_of(route.band, @junction.movements[i], @junction.stop_lines)
  }

  // Each pause is the least that's safe, at the speeds that the junction has now.
  claim every i, route in @routes { route.timing == @junction.movements[i].timing }
  claim every j in 0..@routes.size {
    every i in 0..j {
      conflicts.are_right(@conflicts[i][j], @conflicts[j][i], @routes[i], @routes[j])
    }
  }

  claim every stage in @junction.stages {
    stages.is_allowed(stage.members, @junction.movements, @junction.yields, @conflicts)
  }

  claim cycle_rules.is_right(@cycle, @junction, @conflicts)

pub fn Plan.empty() -> Plan {
  Plan { junction: Junction {}, routes: [], conflicts: [], removals: [], cycle: none }
}

// Fails with a junction.Fault.
pub fn Plan.of(take drawn: Junction) -> Plan {
  // A junction is refused only if it makes no sense, or has a path that can't be drawn.
  claim succeeds
    == ((old drawn).makes_sense() and every movement in old drawn.movements {
      junction.centre_line(movement, old drawn.stop_lines) is not none
    })

  // The plan is of the junction that was given, unless it lists what it took out of a stage.
  claim if succeeds {
    result.junction == Junction { ..old drawn, stages: result.junction.stages }
  }

  claim if succeeds {
    stages.loses_only(result.removals, result.junction.stages, old drawn, result.conflicts)
  }

  // Stages that are allowed are left as they are.
  claim if succeeds and every stage in old drawn.stages {
    stages.is_allowed(
      stage.members, result.junction.movements, result.junction.yields, result.conflicts,
    )
  } {
    result.removals.is_empty()
  }

  drawn.check()
  routes =
    drawn.movements.map(movement => Route { band: drawn.band(movement), timing: movement.timing })
  table = conflicts.tabulate(routes)
  (settled, removals) = stages.settle(drawn, table)
  kept = Junction { ..drawn, stages: settled }
  timed = Cycle.of(kept, table)
  Plan { junction: kept, routes, conflicts: table, removals, cycle: timed }
}

// Where two movements meet, with the distances along the ending one first.
spec fn Plan.spots(self, ending: Size, starting: Size) -> [Spot] {
  if ending == starting or max(ending, starting) >= @routes.size { return [] }

  found = band.overlap(@routes[min(ending, starting)].band, @routes[max(ending, starting)].band)
  if ending < starting { found } else { found.map(spot => spot.swapped()) }
}

// The pause between the end of one movement's green and the start of another's, if they conflict.
pub fn Plan.seconds(self, ending: Size, starting: Size) -> Int? {
  claim conflicts.is_least_safe(
    result,
    @junction.movements[ending].timing,
    @junction.movements[starting].timing,
    @spots(ending, starting),
  )

  @conflicts[ending][starting]?.pause.seconds
}

// A pause as a table shows it. A y marks a row that yields to its column, even if they're apart.
pub fn Plan.cell_text(self, ending: Size, starting: Size) -> Text {
  spec is_marked = any given in @junction.yields {
    given.movement == @junction.movements[ending].name
      and given.to == @junction.movements[starting].name
  }

  claim if @seconds(ending, starting) is some(seconds) {
    if is_marked { result == "y{seconds}" } else { result == "{seconds}" }
  } else {
    if is_marked { result == "y" } else { result == "" }
  }

  movements = @junction.movements
  mark = if @junction.yields_to(movements[ending].name, movements[starting].name) {
    "y"
  } else {
    ""
  }

  if @seconds(ending, starting) is some(seconds) { "{mark}{seconds}" } else { mark }
}

// The members of a stage that keep this movement out of it.
pub fn Plan.rivals_in_stage(self, movement: Size, stage: Size) -> List<Name> {
  require movement < @junction.movements.size, stage < @junction.stages.size

  claim every name: Name {
    result.has(name)
      == (@junction.stages[stage].members.has(name)
        and stages.must_part(@junction.movements[movement].name, name, @junction, @conflicts))
  }

  var rivals = List<Name>()
  spec joining = @junction.movements[movement].name
  for i, other in @junction.movements {
    invariant every name in rivals {
      @junction.stages[stage].members.has(name)
        and stages.must_part(joining, name, @junction, @conflicts)
    }

    invariant every k in 0..i {
      name = @junction.movements[k].name
      if @junction.stages[stage].members.has(name)
          and stages.must_part(joining, name, @junction, @conflicts) {
        rivals.has(name)
      }
    }

    if @junction.stages[stage].members.has(other.name)
        and stages.are_rivals(@junction, @conflicts, movement, i) {
      rivals.push(other.name)
    }
  }

  rivals
}

pub fn Plan.stage_change_seconds(self, from: Size, to: Size) -> Int {
  claim stages.is_change_pause(
    result,
    @junction.stages[from].members,
    @junction.stages[to].members,
    @junction.movements,
    @conflicts,
  )

  stages.change_seconds(
    @junction.stages[from].members,
    @junction.stages[to].members,
    @junction.movements,
    @conflicts,
  )
}

// A set length that the cycle can't be timed to, and the seconds that it lacks.
pub data Shortfall { set_length: SetLength, missing: Int }

pub fn Shortfall.message(self) -> Text {
  "The set length of {@set_length} s is {@missing} s too short."
}

pub fn Plan.shortfall(self) -> Shortfall? {
  missing = (try @cycle).times.length - @junction.set_length
  if not @junction.has_set_length() or missing == 0 { return none }
  Shortfall { set_length: @junction.set_length, missing }
}

// Gives the set length, if there is one, and what came of it.
pub fn Plan.length_text(self) -> Text? {
  if not @junction.has_set_length() { return none }
  if @shortfall() is some(shortfall) { return shortfall.message() }

  timed = @cycle else return "The set length is {@junction.set_length} s."
  "The set length is {@junction.set_length} s, and stage 1 got {timed.times.spare} s spare."
}

// A cell of the table, and what it held before. None means that there was no conflict.
pub data Change { ending: Size, starting: Size, before: Int? }

// Compares the pauses between the movements that are in both plans, which are one edit apart.
pub fn Plan.changes_since(self, earlier: Plan) -> List<Change> {
  // An edit may change a movement's name or, by adding or deleting one, its index, but never both.
  was_at: List<Size?> = if @routes.size == earlier.routes.size {
    List.filled_by(@routes.size, i => some(i))
  } else {
    @junction.movements.map(movement => earlier.junction.find_movement(movement.name))
  }

  var changes = List<Change>()
  for ending, row in was_at {
    for starting, column in was_at {
      before = earlier.seconds(row else continue, column else continue)
      if before != @seconds(ending, starting) { changes.push(Change { ending, starting, before }) }
    }
  }

  changes
}

// The marks whose pairs overlap now, and were apart in a plan that's one edit away.
pub fn Plan.marks_revived_since(self, earlier: Plan) -> List<Yield> {
  @changes_since(earlier)
    .filter(change => change.before is none)
    .map(change => Yield {
      movement: @junction.movements[change.ending].name,
      to: @junction.movements[change.starting].name,
    })
    .filter(mark => @junction.yields.has(mark))
}

// A place on each movement for its name. It's on no other movement if that's possible, and at least
// `clearance` from the names before it.
pub fn Plan.label_places(self, clearance: F64) -> List<Vector> {
  var places = List<Vector>()
  for route in @routes {
    choices = [0.5, 0.4, 0.6, 0.3, 0.7, 0.2, 0.8, 0.1].map(
      share => route.band.centre.at(route.band.length * share).0
    )
    best = choices.min_by(
      place => (
        places.count(taken => (taken - place).length() < clearance),
        @routes.count(other => other.band.tiles.any(tile => tile.covers(place))),
      )
    )

    places.push(best else panic("there are always choices"))
  }

  places
}
