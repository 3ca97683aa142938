// The trainee's side of an exercise: what they chose, how far they've got, and what they've
// ordered. The river and the advice can be worked out again from this, so it's all that is saved.
import json { Json }
import ./basin { RiverNumber }
import ./level { Level }
import ./stance { SafeRun }
import ./weather { Weather }

pub data Settings { river: RiverNumber, weather: Weather, safe_run: SafeRun, shows_advice: Bool }

data Order { hour: Int, town: Int, level: Level }

pub type Shift { pub readonly settings: Settings, pub readonly hour: Int, orders: List<Order> }
  claim 0 <= @hour <= @settings.weather.hours
  claim every order in @orders { order.hour <= @hour }
  // No method can rewrite the past or the trainee's choices, even one that's added later.
  claim every method { keeps_the_past(old self, self) }

pub Shift is Json

pub spec fn keeps_the_past(was: Shift, now: Shift) -> Bool {
  now.settings == was.settings and now.hour >= was.hour and every town: Int {
    every hour in 0..was.hour { now.level_at(town, hour) == was.level_at(town, hour) }
  }
}

pub fn Shift.new(settings: Settings) -> Shift {
  claim result.settings == settings and result.hour == 0
  claim every town: Int { result.level_at(town, 0) == :normal }

  Shift { settings, hour: 0, orders: [] }
}

pub fn Shift.is_over(self) -> Bool { @hour == @settings.weather.hours }

// The last order of an hour is the one that's issued, so a move can be taken back until then.
pub fn Shift.level_at(self, town: Int, hour: Int) -> Level {
  @orders.last_where(order => order.town == town and order.hour <= hour)?.level else :normal
}

pub fn Shift.level(self, town: Int) -> Level { @level_at(town, @hour) }

pub fn Shift.move(edit self, town: Int, level: Level) {
  claim @is_over() or @level(town) == level
  claim @hour == old @hour
  claim if @hour == @settings.weather.hours { identical(self, old self) }

  // A warning can't be backdated, and no other town is moved.
  claim every other: Int {
    every hour: Int {
      if hour < @hour or other != town {
        @level_at(other, hour) == (old self).level_at(other, hour)
      }
    }
  }

  if @is_over() or @level(town) == level { return }
  @orders.push(Order { hour: @hour, town, level })
}

// Issues the levels of the hour that the caller is showing, and goes on to the next.
pub fn Shift.advance(edit self, shown_hour: Int) {
  // However many windows end an hour, it ends once, so no hour goes by unseen.
  claim if shown_hour == old @hour {
    @hour == min(shown_hour + 1, @settings.weather.hours) and @orders == old @orders
  } else {
    identical(self, old self)
  }

  // What's issued is what the board showed, and each town begins the next hour there.
  claim every town: Int {
    shown = (old self).level(town)
    @level_at(town, old @hour) == shown and @level(town) == shown
  }

  if shown_hour == @hour and not @is_over() { @hour += 1 }
}

// The shift as it stood when this hour's levels were about to be issued.
pub fn Shift.rewound_to(self, hour: Int) -> Shift {
  require 0 <= hour < @hour
  claim result.settings == @settings and result.hour == hour

  // It has the same levels up to and including that hour, and none of the later moves.
  claim every town: Int {
    every at: Int { result.level_at(town, at) == @level_at(town, min(at, hour)) }
  }

  Shift { settings: @settings, hour, orders: @orders.filter(order => order.hour <= hour) }
}
