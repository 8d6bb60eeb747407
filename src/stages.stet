// Which movements may have green together.
import ./conflicts { Table, is_square }
import ./junction { Junction, Movement, Name, Stage, Yield }

// `name` was taken out of the stage at this index, because of `rival`.
pub data Removal { stage: Size, name: Name, rival: Name }

// If two of the stage's movements conflict, one of them is marked to yield to the other.
pub spec fn is_allowed(stage: Stage, movements: [Movement], yields: [Yield], table: Table) -> Bool {
  is_square(table, movements.size) and every i in 0..movements.size {
    every j in 0..movements.size {
      (one, other) = (movements[i].name, movements[j].name)
      if stage.has(one) and stage.has(other) and table[i][j] is not none {
        any mark in yields {
          (mark.movement == one and mark.to == other) or (mark.movement == other and mark.to == one)
        }
      }
    }
  }
}

// Whether the movements at these indexes can't share a stage.
pub fn are_rivals(drawn: Junction, table: Table, i: Size, j: Size) -> Bool {
  (one, other) = (drawn.movements[i].name, drawn.movements[j].name)
  table[i][j] is not none and not drawn.yields_to(one, other) and not drawn.yields_to(other, one)
}

fn find_rivals(stage: Stage, drawn: Junction, table: Table) -> (Name, Name)? {
  proved require is_square(table, drawn.movements.size)

  claim (result is none) == is_allowed(stage, drawn.movements, drawn.yields, table)

  for i, one in drawn.movements {
    if not stage.has(one.name) { continue }
    for j, other in drawn.movements {
      if stage.has(other.name) and are_rivals(drawn, table, i, j) { return (one.name, other.name) }
    }
  }

  none
}

// Returns the junction's stages without each movement that conflicts with one that was added before
// it, unless one of the two yields. It also returns those that it took out.
pub fn settle(drawn: Junction, table: Table) -> (List<Stage>, List<Removal>) {
  proved require is_square(table, drawn.movements.size)

  claim every stage in result.0 { is_allowed(stage, drawn.movements, drawn.yields, table) }

  // Nothing is taken out without a word, or from stages that were allowed as they were.
  claim if result.1.is_empty() { result.0 == drawn.stages }
  claim if every stage in drawn.stages { is_allowed(stage, drawn.movements, drawn.yields, table) } {
    result.1.is_empty()
  }

  var settled = List<Stage>(), removals = List<Removal>()
  for index, wanted in drawn.stages {
    (stage, removed) = settle_one(index, wanted, drawn, table)
    settled.push(stage)
    removals.append(removed)
  }

  (settled, removals)
}

fn settle_one(index: Size, wanted: Stage, drawn: Junction, table: Table) -> (Stage, List<Removal>) {
  proved require is_square(table, drawn.movements.size)

  claim is_allowed(result.0, drawn.movements, drawn.yields, table)
  claim if result.1.is_empty() { result.0 == wanted }
  claim if is_allowed(wanted, drawn.movements, drawn.yields, table) { result.1.is_empty() }

  var stage = Stage(), removals = List<Removal>()
  for name in wanted {
    if find_rivals(copy stage + [name], drawn, table) is some((one, other)) {
      removals.push(Removal { stage: index, name, rival: if one == name { other } else { one } })
    } else {
      stage.push(name)
    }
  }

  (stage, removals)
}

spec fn hands_over(from: Stage, to: Stage, ending: Name, starting: Name) -> Bool {
  from.has(ending) and not to.has(ending) and to.has(starting) and not from.has(starting)
}

// The pause from one stage to another: the longest from a movement that stops to one that starts.
pub fn change_seconds(from: Stage, to: Stage, movements: [Movement], table: Table) -> Int {
  proved require is_square(table, movements.size)

  claim every i in 0..movements.size {
    every j in 0..movements.size {
      if hands_over(from, to, movements[i].name, movements[j].name)
          and table[i][j] is some(conflict) {
        conflict.pause.seconds <= result
      }
    }
  }

  claim result == 0 or any i in 0..movements.size {
    any j in 0..movements.size {
      hands_over(from, to, movements[i].name, movements[j].name)
        and table[i][j] is some(conflict)
        and conflict.pause.seconds == result
    }
  }

  var longest = 0
  for i, ending in movements {
    if not from.has(ending.name) or to.has(ending.name) { continue }
    for j, starting in movements {
      if not to.has(starting.name) or from.has(starting.name) { continue }
      if table[i][j] is some(conflict) { longest = max(longest, conflict.pause.seconds) }
    }
  }

  longest
}
