// One movement's light, stage by stage, before anything is timed.
import ./junction { Name, Stage }

pub fn stage_before(stage: Size, count: Size) -> Size {
  if stage == 0 { count - 1 } else { stage - 1 }
}

pub fn stage_after(stage: Size, count: Size) -> Size {
  if stage + 1 == count { 0 } else { stage + 1 }
}

pub spec fn previous(stage: Int, count: Int) -> Int {
  if stage > 0 { stage - 1 } else { count - 1 }
}

// The stage is in the run from `first` to `last`, which may go round the cycle's end.
pub spec fn is_between(stage: Int, first: Int, last: Int) -> Bool {
  if first <= last { first <= stage <= last } else { stage <= last or first <= stage }
}

pub spec fn is_end(is_green: [Bool], stage: Int) -> Bool {
  0 <= stage < is_green.size
    and is_green[stage]
    and not is_green[if stage + 1 < is_green.size { stage + 1 } else { 0 }]
}

// Going back from this stage, the first with which a green ends is `found`.
pub spec fn is_last_end(found: Size?, is_green: [Bool], stage: Int) -> Bool {
  (if found is some(latest) { is_end(is_green, latest) }) and every ended in 0..is_green.size {
    if is_end(is_green, ended) {
      found is some(latest)
        and if ended < stage { ended <= latest < stage } else { ended <= latest or latest < stage }
    }
  }
}

// The light is green in every stage from `first` to `last`.
pub spec fn is_run(is_green: [Bool], first: Int, last: Int) -> Bool {
  every stage in 0..is_green.size {
    if is_between(stage, first, last) { is_green[stage] }
  }
}

// Both lists have an item for each stage.
pub type Light {
  pub readonly is_green: List<Bool>,
  // The stage with which a green last ended, as this one starts. It may be a whole cycle ago.
  pub readonly last_ends: List<Size?>,
}
  claim @last_ends.size == @is_green.size
  claim every stage, found in @last_ends { is_last_end(found, @is_green, stage) }

pub fn Light.new(name: Name, stages: [Stage]) -> Light {
  claim result.is_green == stages.map(stage => stage.members.has(name))

  is_green = stages.map(stage => stage.members.has(name))
  endings = List.filled_by(stages.size, stage => ends_with(is_green, stage))
  var last_ends = List<Size?>(), latest = endings.find_last_where(ends => ends)
  for stage, ends in endings {
    invariant last_ends.size == stage and is_last_end(latest, is_green, stage)

    last_ends.push(latest)
    if ends { latest = stage }
  }

  Light { is_green, last_ends }
}

fn ends_with(is_green: [Bool], stage: Size) -> Bool {
  is_green[stage] and not is_green[stage_after(stage, is_green.size)]
}

// Whether it turns green in the change before this stage.
pub fn Light.turns_green(self, stage: Size) -> Bool {
  @is_green[stage] and not @is_green[stage_before(stage, @is_green.size)]
}

// The stage with which the green that's on in this one ends. The light mustn't be always green.
pub fn Light.next_end(self, stage: Size) -> Size {
  proved require stage < @is_green.size and @is_green[stage]

  claim is_end(@is_green, result) and is_run(@is_green, stage, result)

  var last = stage
  while not ends_with(@is_green, last) { last = stage_after(last, @is_green.size) }

  last
}

// Going back from a stage in which it's green, a light that isn't always green is seen to turn.
pub proof fn green_has_a_start(own: Light, stage: Int, red: Int) {
  require 0 <= stage < own.is_green.size and own.is_green[stage]
  require 0 <= red < own.is_green.size and not own.is_green[red]
  decreases if red < stage { stage - red } else { stage + own.is_green.size - red }
  claim any first in 0..own.is_green.size {
    not own.is_green[previous(first, own.is_green.size)]
      and own.is_green[first]
      and is_run(own.is_green, first, stage)
  }

  before = previous(stage, own.is_green.size)
  if own.is_green[before] { green_has_a_start(own, before, red) }
}

fn lit(pattern: Str) -> Light {
  Light.new("C1", pattern.bytes.map(mark => Stage.new(if mark == '#' { ["C1"] } else { [] })))
}

test "a light stays green from one of its stages to the next, even round the cycle's end" {
  light = lit("#-##-#")
  expect List.filled_by(6, stage => light.turns_green(stage))
    == [false, false, true, false, false, true]
  expect light.next_end(2) == 3 and light.next_end(5) == 0
  expect light.last_ends == [3, 0, 0, 0, 3, 3]
}

test "a light that's in every stage, or in none, never changes" {
  light = lit(each("##", "--"))
  expect light.last_ends == [none, none] and not light.turns_green(each(0, 1))
}
