// The shift in progress, which is saved after every change and is the same in every tab.
import json { Json }
import storage
import ./rules/level { Level }
import ./rules/shift { Settings, Shift }

data Saved { shift: Shift? = none, last_settings: Settings? = none }
Saved is Json

fn Saved.start(edit self, settings: Settings) {
  // The briefing doesn't ask first, so it never replaces a shift that another tab has just begun.
  claim if old @shift is none { @shift == Shift(settings) } else { identical(self, old self) }

  if @shift is none {
    self = Saved { shift: Shift(settings), last_settings: settings }
  }
}

live saved = storage.slot("shift", Saved {})

pub live current = @saved.value.shift
pub live last_settings = @saved.value.last_settings

pub fn start(settings: Settings) { @saved.change(it => it.start(settings)) }

pub fn start_again(settings: Settings) {
  @saved.set(Saved { shift: Shift(settings), last_settings: settings })
}

pub fn leave() { @saved.change(it => it.shift = none) }

pub fn move(town: Int, level: Level) {
  @saved.change(it => if edit it.shift is some(shift) { shift.move(town, level) })
}

pub fn advance(shown_hour: Int) {
  @saved.change(it => if edit it.shift is some(shift) { shift.advance(shown_hour) })
}
