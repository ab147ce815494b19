// A key that's held repeats faster than a large greenhouse's schedule can be revised. So a press is
// carried out at once, but its repeats are counted, and carried out together.
import extra/term_ui as ui
import ./clock { ClockMinute }
import ./greenhouse { Moles }
import ./panel { Panel }

// A timer of any length but zero waits for the keys that came during the last revision.
pub const pause = 1ms

// What a key does to the bed or the lamp at some position.
pub type Action =
  | adjust_target(bed: Size, step: Moles)
  | toggle_service(Size)
  | toggle_work_light(Size)

pub type HeldKey { action: Action? = none, repeats: Size = 0 }

pub fn HeldKey.new() -> HeldKey { HeldKey {} }

// Whether a key was pressed and no more are waiting, so that it's time to release it.
pub fn HeldKey.has_paused(self) -> Bool { @action is not none and ui.every("held", pause) }

pub fn HeldKey.press(edit self, action: Action, edit panel: Panel, now: Moment) {
  if @action == action {
    @repeats += 1
  } else {
    @release(edit panel, now)
    carry_out(action, edit panel, now)
    @action = action
  }
}

// Carries out the repeats, with at most one revision. After a first toggle, two more change
// nothing.
pub fn HeldKey.release(edit self, edit panel: Panel, now: Moment) {
  match @action {
    some(:adjust_target(bed, step)) if @repeats > 0 => panel.adjust_target(bed, step * @repeats)
    some(toggle) if @repeats % 2 == 1 => carry_out(toggle, edit panel, now)
    else => {}
  }

  self = HeldKey {}
}

fn carry_out(action: Action, edit panel: Panel, now: Moment) {
  match action {
    :adjust_target(bed, step) => panel.adjust_target(bed, step)
    :toggle_service(lamp) => panel.toggle_service(panel.house.lamps[lamp].name)
    :toggle_work_light(lamp) => panel.toggle_work_light(lamp, ClockMinute(panel.day.minute_at(now)))
  }
}
