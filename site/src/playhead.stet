// Which moment of the packing is being looked at.
import ./atlas { Placement, Spot }
import ./rect { Rect }
import ./spill { spill_steps }
import ./step { Phase, Spaces, Step }
import ./workbench

// Something that's being pointed at.
pub type Highlight = space(Rect) | spot(Spot)

// The page opens at the last spill, if there is one. With no step, the packing is finished.
var wanted_index: Size? = spill_steps(workbench.atlas).last()
var wanted_sheet: Size? = none
pub var phase = Phase.score
pub var highlighted: Highlight? = none
pub var is_playing = false
pub var is_fast = false

pub live step_count = workbench.atlas.placements.size
pub live index = min(@wanted_index else @step_count, @step_count)

pub live current: Step? =
  workbench.atlas.placements.get(@index).map(placed => Step(workbench.plan, @index, placed))

live placed_count = if @current is none or @phase == :score { @index } else { @index + 1 }
pub live placements: List<Placement> = workbench.atlas.placements[..@placed_count]

// The steps use whole sheets, so only the finished packing shows where the last one is cut.
pub live shows_cut = workbench.trims and @current is none

// The sheets that are open, counting one that this step is about to open.
pub live sheet_count = match @current {
  some(step) => max(step.before.sheet_count(), step.chosen.sheet + 1)
  none => workbench.atlas.sheet_count()
}

pub live sheet = match @wanted_sheet {
  some(wanted) if wanted < @sheet_count => wanted
  else => @current?.main_sheet(@phase) else 0
}

pub live spaces: List<Spaces> = match @current {
  some(step) => step.spaces(@phase, @sheet)
  none => [Spaces { role: :free, rects: workbench.atlas.free.get(@sheet) else [] }]
}

// This is for when someone moves the playhead, so it pauses.
pub fn go_to(index: Int, phase: Phase = :score) {
  @is_playing = false
  move_to(index, phase)
}

pub fn go_to_end() { go_to(@step_count) }

pub fn show_sheet(sheet: Size) {
  @wanted_sheet = sheet
  @highlighted = none
}

pub fn highlight(target: Highlight?) {
  if target is some(:spot(spot)) { @wanted_sheet = spot.sheet }
  @highlighted = target
}

pub fn next_phase() {
  @is_playing = false
  advance()
}

pub fn previous_phase() {
  if @current is not none and @phase != :score {
    go_to(@index, phase: Phase.all[Int(@phase) - 1])
  } else if @index > 0 {
    go_to(@index - 1, phase: :discard)
  }
}

pub fn play_or_pause() {
  if @current is none { go_to(0) }
  @is_playing = not @is_playing
}

pub fn toggle_speed() { @is_fast = not @is_fast }

fn move_to(index: Int, phase: Phase) {
  @wanted_index = if index < @step_count { max(index, 0) } else { none }
  @wanted_sheet = none
  @highlighted = none
  @phase = phase
}

fn advance() {
  if @phase == :discard {
    move_to(@index + 1, :score)
  } else {
    move_to(@index, Phase.all[Int(@phase) + 1])
  }
}

task play {
  run while @is_playing
  restart on @is_fast

  while @current is not none {
    await sleep(if @is_fast { 200ms } else { 800ms })
    if @is_fast { move_to(@index + 1, :discard) } else { advance() }
  }

  @is_playing = false
}
