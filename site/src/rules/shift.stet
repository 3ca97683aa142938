// The trainee's side of an exercise: what they chose, how far they've got, and what they've
// ordered. The river and the advice can be worked out again from this, so it's all that is saved.
import json { Json }
import ./basin { RiverNumber }
import ./level { Level }
import ./stance { SafeRun }
import ./weather { Weather }

pub data Settings { river: RiverNumber, weather: Weather, safe_run: SafeRun, shows_advice: Bool }

data Order { hour: Int, town: Int, level: Level }

pub type Shift { pub readonly settings: Settings, pub readonly hour: Int, orders: List<Order> }
  claim 0 <= @hour <= @settings.weather.hours
  claim every order in @orders { order.hour <= @hour }

pub Shift is Json

pub fn Shift.new(settings: Settings) -> Shift { Shift { settings, hour: 0, orders: [] } }

pub fn Shift.is_over(self) -> Bool { @hour == @settings.weather.hours }

// The last order of an hour is the one that's issued, so a move can be taken back until then.
pub fn Shift.level_at(self, town: Int, hour: Int) -> Level {
  @orders.last_where(order => order.town == town and order.hour <= hour)?.level else :normal
}

pub fn Shift.level(self, town: Int) -> Level { @level_at(town, @hour) }

pub fn Shift.move(edit self, town: Int, level: Level) {
  claim @is_over() or @level(town) == level

  // A warning can't be backdated, and no other town is moved.
  claim every other: Int {
    every hour: Int {
      if hour < @hour or other != town {
        @level_at(other, hour) == (old self).level_at(other, hour)
      }
    }
  }

  if @is_over() or @level(town) == level { return }
  @orders.push(Order { hour: @hour, town, level })
}

// Issues this hour's levels, and goes on to the next.
pub fn Shift.advance(edit self) {
  claim @hour == min(old @hour + 1, @settings.weather.hours) and @orders == old @orders

  if not @is_over() { @hour += 1 }
}
