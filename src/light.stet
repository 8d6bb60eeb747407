// One movement's light, stage by stage, before anything is timed.
import ./junction { Name, Stage }

pub fn stage_before(stage: Size, count: Size) -> Size {
  if stage == 0 { count - 1 } else { stage - 1 }
}

pub fn stage_after(stage: Size, count: Size) -> Size {
  if stage + 1 == count { 0 } else { stage + 1 }
}

// Both lists have an item for each stage.
pub type Light {
  pub readonly is_green: List<Bool>,
  // The stage with which a green last ended, as this one starts. It may be a whole cycle ago.
  pub readonly last_ends: List<Size?>,
}

pub fn Light.new(name: Name, stages: [Stage]) -> Light {
  is_green = stages.map(stage => stage.members.has(name))
  is_end = List.filled_by(stages.size, stage => ends_with(is_green, stage))
  var last_ends = List<Size?>(), latest = is_end.find_last_where(ends => ends)
  for stage, ends in is_end {
    last_ends.push(latest)
    if ends { latest = stage }
  }

  Light { is_green, last_ends }
}

fn ends_with(is_green: [Bool], stage: Size) -> Bool {
  is_green[stage] and not is_green[stage_after(stage, is_green.size)]
}

// Whether it turns green in the change before this stage.
pub fn Light.turns_green(self, stage: Size) -> Bool {
  @is_green[stage] and not @is_green[stage_before(stage, @is_green.size)]
}

// The stage with which the green that's on in this one ends. The light mustn't be always green.
pub fn Light.next_end(self, stage: Size) -> Size {
  var last = stage
  while not ends_with(@is_green, last) { last = stage_after(last, @is_green.size) }
  last
}

fn lit(pattern: Str) -> Light {
  Light.new("C1", pattern.bytes.map(mark => Stage.new(if mark == '#' { ["C1"] } else { [] })))
}

test "a light stays green from one of its stages to the next, even round the cycle's end" {
  light = lit("#-##-#")
  expect List.filled_by(6, stage => light.turns_green(stage))
    == [false, false, true, false, false, true]
  expect light.next_end(2) == 3 and light.next_end(5) == 0
  expect light.last_ends == [3, 0, 0, 0, 3, 3]
}

test "a light that's in every stage, or in none, never changes" {
  light = lit(each("##", "--"))
  expect light.last_ends == [none, none] and not light.turns_green(each(0, 1))
}
