// Which movements may have green together.
import ./conflicts { Table, is_mutual, is_square }
import ./junction { Junction, Members, Movement, Name, Stage, Yield, has_no_repeats }

// `name` was taken out of the stage at this index, because of `rival`.
pub data Removal { stage: Size, name: Name, rival: Name }

// If two of the stage's movements conflict, one of them is marked to yield to the other.
pub spec fn is_allowed(
  stage: [Name],
  movements: [Movement],
  yields: [Yield],
  table: Table,
) -> Bool {
  is_square(table, movements.size) and every i in 0..movements.size {
    every j in 0..movements.size {
      (one, other) = (movements[i].name, movements[j].name)
      if stage.has(one) and stage.has(other) and table[i][j] is not none {
        any mark in yields {
          (mark.movement == one and mark.to == other) or (mark.movement == other and mark.to == one)
        }
      }
    }
  }
}

// The movements with these names conflict, and neither is marked to yield to the other.
pub spec fn must_part(one: Name, other: Name, drawn: Junction, table: Table) -> Bool {
  is_square(table, drawn.movements.size)
    and (any i in 0..drawn.movements.size {
      any j in 0..drawn.movements.size {
        drawn.movements[i].name == one
          and drawn.movements[j].name == other
          and table[i][j] is not none
      }
    })
    and not any mark in drawn.yields {
      (mark.movement == one and mark.to == other) or (mark.movement == other and mark.to == one)
    }
}

// The movement was in the stage, and has to part from a rival that joined before it and stays.
pub spec fn is_needed(
  removal: Removal,
  wanted: Members,
  kept: Members,
  drawn: Junction,
  table: Table,
) -> Bool {
  must_part(removal.name, removal.rival, drawn, table)
    and kept.has(removal.rival)
    and any at in 0..wanted.size {
      wanted[at] == removal.name and wanted[..at].has(removal.rival)
    }
}

// Each stage keeps its members in their order, except for the removals, which are all needed.
pub spec fn loses_only(
  removals: [Removal],
  settled: [Stage],
  drawn: Junction,
  table: Table,
) -> Bool {
  settled.size == drawn.stages.size
    and (every index, wanted in drawn.stages {
      kept = settled[index].members
      settled[index].seconds == wanted.seconds
        and kept == wanted.members.filter(name => kept.has(name))
        and every name in wanted.members { kept.has(name) != is_reported(removals, index, name) }
    })
    and every removal in removals {
      removal.stage < settled.size
        and is_needed(
          removal,
          drawn.stages[removal.stage].members,
          settled[removal.stage].members,
          drawn,
          table,
        )
    }
}

spec fn is_reported(removals: [Removal], stage: Int, name: Name) -> Bool {
  any removal in removals { removal.stage == stage and removal.name == name }
}

// Whether the movements at these indexes can't share a stage.
pub fn are_rivals(drawn: Junction, table: Table, i: Size, j: Size) -> Bool {
  claim if is_square(table, drawn.movements.size)
      and has_no_repeats(drawn.movements.map(movement => movement.name)) {
    result == must_part(drawn.movements[i].name, drawn.movements[j].name, drawn, table)
  }

  (one, other) = (drawn.movements[i].name, drawn.movements[j].name)
  table[i][j] is not none and not drawn.yields_to(one, other) and not drawn.yields_to(other, one)
}

fn find_rivals(stage: Members, drawn: Junction, table: Table) -> (Name, Name)? {
  proved require is_square(table, drawn.movements.size)

  claim (result is none) == is_allowed(stage, drawn.movements, drawn.yields, table)
  claim if result is some((one, other)) {
    stage.has(one) and stage.has(other) and must_part(one, other, drawn, table)
  }

  for i, one in drawn.movements {
    if not stage.has(one.name) { continue }
    for j, other in drawn.movements {
      if stage.has(other.name) and are_rivals(drawn, table, i, j) { return (one.name, other.name) }
    }
  }

  none
}

// A member of the stage that keeps this movement out of it.
fn rival_of(name: Name, stage: Members, drawn: Junction, table: Table) -> Name? {
  proved require is_mutual(table, drawn.movements.size)
  proved require has_no_repeats(drawn.movements.map(movement => movement.name))
  proved require is_allowed(stage, drawn.movements, drawn.yields, table)

  claim if result is some(rival) { stage.has(rival) and must_part(name, rival, drawn, table) }
  claim if result is none {
    is_allowed(stage + [name], drawn.movements, drawn.yields, table)
  }

  (one, other) = try find_rivals(copy stage + [name], drawn, table)
  if one == name { other } else { one }
}

// Returns the junction's stages without each movement that conflicts with one that was added before
// it, unless one of the two yields. It also returns those that it took out.
pub fn settle(drawn: Junction, table: Table) -> (List<Stage>, List<Removal>) {
  proved require is_mutual(table, drawn.movements.size), drawn.makes_sense()

  claim loses_only(result.1, result.0, drawn, table)
  claim Junction { ..drawn, stages: result.0 }.makes_sense()
  claim every stage in result.0 {
    is_allowed(stage.members, drawn.movements, drawn.yields, table)
  }

  // Nothing is taken out of stages that were allowed as they were.
  claim if every stage in drawn.stages {
    is_allowed(stage.members, drawn.movements, drawn.yields, table)
  } {
    result.1.is_empty()
  }

  var settled = List<Stage>(), removals = List<Removal>()
  for index, wanted in drawn.stages {
    (members, removed) = settle_one(index, wanted.members, drawn, table)
    settled.push(Stage { ..wanted, members })
    removals.append(removed)
  }

  (settled, removals)
}

fn settle_one(
  index: Size,
  wanted: Members,
  drawn: Junction,
  table: Table,
) -> (Members, List<Removal>) {
  proved require is_mutual(table, drawn.movements.size), has_no_repeats(wanted)
  proved require has_no_repeats(drawn.movements.map(movement => movement.name))

  claim result.0 == wanted.filter(name => result.0.has(name))
  claim every name in wanted { result.0.has(name) != is_reported(result.1, index, name) }
  claim every removal in result.1 {
    removal.stage == index and is_needed(removal, wanted, result.0, drawn, table)
  }

  claim is_allowed(result.0, drawn.movements, drawn.yields, table)
  claim if is_allowed(wanted, drawn.movements, drawn.yields, table) { result.1.is_empty() }

  var stage = Members(), removals = List<Removal>()
  for at, name in wanted {
    invariant is_allowed(stage, drawn.movements, drawn.yields, table)
    invariant stage == wanted[..at].filter(member => stage.has(member))
    invariant every member in stage { wanted[..at].has(member) }
    invariant every removal in removals { wanted[..at].has(removal.name) }
    invariant every member in wanted[..at] {
      stage.has(member) != is_reported(removals, index, member)
    }

    invariant every removal in removals {
      removal.stage == index and is_needed(removal, wanted, stage, drawn, table)
    }

    prove not wanted[..at].has(name)
    if rival_of(name, stage, drawn, table) is some(rival) {
      removals.push(Removal { stage: index, name, rival })
    } else {
      spec before = stage
      stage.push(name)
      prove wanted[..at].filter(member => stage.has(member))
        == wanted[..at].filter(member => before.has(member))
    }
  }

  (stage, removals)
}

spec fn hands_over(from: Members, to: Members, ending: Name, starting: Name) -> Bool {
  from.has(ending) and not to.has(ending) and to.has(starting) and not from.has(starting)
}

// The pause from one stage to another: the longest from a movement that stops to one that starts.
pub spec fn is_change_pause(
  seconds: Int,
  from: Members,
  to: Members,
  movements: [Movement],
  table: Table,
) -> Bool {
  is_square(table, movements.size)
    and (every i in 0..movements.size {
      every j in 0..movements.size {
        if hands_over(from, to, movements[i].name, movements[j].name)
            and table[i][j] is some(conflict) {
          conflict.pause.seconds <= seconds
        }
      }
    })
    and (seconds == 0 or any i in 0..movements.size {
      any j in 0..movements.size {
        hands_over(from, to, movements[i].name, movements[j].name)
          and table[i][j] is some(conflict)
          and conflict.pause.seconds == seconds
      }
    })
}

pub fn change_seconds(from: Members, to: Members, movements: [Movement], table: Table) -> Int {
  proved require is_square(table, movements.size)

  claim is_change_pause(result, from, to, movements, table)

  var longest = 0
  for i, ending in movements {
    if not from.has(ending.name) or to.has(ending.name) { continue }
    for j, starting in movements {
      if not to.has(starting.name) or from.has(starting.name) { continue }
      if table[i][j] is some(conflict) { longest = max(longest, conflict.pause.seconds) }
    }
  }

  longest
}
