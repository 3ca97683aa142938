// The shift in progress, which is saved after every change and is the same in every tab.
import json { Json }
import storage
import ./rules/level { Level }
import ./rules/shift { Settings, Shift }

data Saved { shift: Shift? = none }
Saved is Json

live saved = storage.slot("shift", Saved {})

pub live current = @saved.value.shift

pub fn start(settings: Settings) { @saved.set(Saved { shift: Shift(settings) }) }

pub fn leave() { @saved.set(Saved {}) }

pub fn move(town: Int, level: Level) {
  @saved.change(it => if edit it.shift is some(shift) { shift.move(town, level) })
}

pub fn advance() {
  @saved.change(it => if edit it.shift is some(shift) { shift.advance() })
}
