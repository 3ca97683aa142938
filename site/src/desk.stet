// The trainee's attempts, which are saved after every change and are the same in every tab.
import json { Json }
import storage
import ./rules/attempts { Attempt, Attempts, Origin }
import ./rules/level { Level }
import ./rules/shift { Settings, Shift }

data Saved { attempts: Attempts = Attempts(), last_settings: Settings? = none }

Saved is Json {
  is_saved = true
  version = 2
  fn upgrade(take old: SavedV1) -> Saved {
    only = if old.shift is some(shift) { Attempts.of(shift) } else { Attempts() }
    Saved { attempts: only, last_settings: old.last_settings }
  }
}

// What was saved when there could only be one shift.
data SavedV1 { shift: Shift? = none, last_settings: Settings? = none }
SavedV1 is Json

fn Saved.start(edit self, settings: Settings) {
  // The briefing doesn't ask first, so it never replaces a shift that another tab has just begun.
  claim if old @attempts.finished.is_empty() and old @attempts.unfinished is none {
    @attempts.latest() == Attempt { number: 1, origin: none, shift: Shift(settings) }
  } else {
    identical(self, old self)
  }

  if @attempts.latest() is none {
    self = Saved { attempts: Attempts.of(Shift(settings)), last_settings: settings }
  }
}

live saved = storage.slot("shift", Saved {})

pub live attempts = @saved.value.attempts
pub live last_settings = @saved.value.last_settings

pub fn start(settings: Settings) { @saved.change(it => it.start(settings)) }

pub fn begin(seen: [Attempt], origin: Origin?) {
  @saved.change(it => it.attempts.begin(seen, origin))
}

pub fn make_room_and_begin(seen: [Attempt], origin: Origin?) {
  @saved.change(it => it.attempts.make_room_and_begin(seen, origin))
}

pub fn leave(asked: Attempt) { @saved.change(it => it.attempts.leave(asked)) }

pub fn drop_all(seen: [Attempt]) { @saved.change(it => it.attempts.drop_all(seen)) }

pub fn move(town: Int, level: Level) { @saved.change(it => it.attempts.move(town, level)) }

pub fn advance(shown_hour: Int) { @saved.change(it => it.attempts.advance(shown_hour)) }
