// Where the dentist would go if the rope were gripped now. It's worked out by playing a copy of the
// descent, so it can't disagree with the real thing.
import ./dentist { ticks_per_second }
import ./descent { Descent, Event }
import ./geometry { Vector }

const ticks_ahead = ticks_per_second * 5 / 4

// The path has a position for each tick. It stops early at a flinch.
pub data Forecast { path: List<Vector> = [], events: List<Event> = [] }

pub fn Forecast.of(take descent: Descent) -> Forecast {
  var forecast = Forecast {}
  while forecast.path.size < ticks_ahead and descent.ending is none and not forecast.hurts() {
    forecast.events.append(descent.tick(false))
    forecast.path.push(descent.dentist.position())
  }

  forecast
}

pub fn Forecast.hurts(self) -> Bool { @events.any(event => event is :flinched(_)) }
pub fn Forecast.cleans(self) -> Bool { @events.any(event => event is :cleaned(_)) }
