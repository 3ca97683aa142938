// The river from above, with this hour's reading at each station.
import ../rules/level { Level }
import ../rules/news { fast_rise }
import ../rules/river { River }
import ../rules/shift { Shift }
import ../rules/situation { Situation }
import ./terrain { Landmark, path_through, place, reach }
import ./words

pub view RiverMap(now: Situation, shift: Shift, selected: Int?, on.select: Int) {
  live river = now.river
  live courses = @river.ids().map(id => path_through(reach(@river, id)))

  <svg class="map" viewBox="0 0 {terrain.width} {terrain.height}" role="group" aria-label="Map">
    <Land river={@river}/>
    for id, course in @courses key id { <Reach course={course} percent={now.percent_full(id)}/> }
    <path
      class="sea"
      d="M 722 -400 V -20 q -22 50 -4 100 t -2 110 t 0 100 t -8 100 V 800 H 1400 V -400 Z"
    />
    for town, forecast in now.forecasts {
      for at, inflow in @river.stations[town].inflows key inflow {
        if forecast.routing.is_learned {
          <TravelTime river={@river} from={inflow} hours={forecast.routing.delays[at]}/>
        }
      }
    }
    for id, station in @river.stations key id {
      <Marker
        now={now}
        id={id}
        level={if station.is_town() { some(shift.level(id)) } else { none }}
        is_selected={selected == id}
        on.select={on.select(id)}
      />
    }
  </svg>
}

table outline(landmark: Landmark) -> Str {
  :mountain => "M -15 9 L -4 -11 L 2 -1 L 6 -6 L 15 9 M -4 -11 l -1 8 l 3 4"
  :hill     => "M -14 5 Q -5 -9 4 5 M 0 0 Q 7 -6 14 5"
  :tree     => "M 0 8 V 2 a 5 5 0 1 1 0.1 0"
}

view Land(river: River) {
  live scenery = terrain.scenery(river)

  <defs>
    <linearGradient id="slope" gradientUnits="userSpaceOnUse" x1="0" x2="{terrain.width}">
      <stop class="upland" offset="0"/>
      <stop class="lowland" offset="0.7"/>
    </linearGradient>
  </defs>
  <rect x="-600" y="-400" width="2000" height="1200" fill="url(#slope)"/>
  for at, item in @scenery key at {
    <path class="scenery" transform="translate({item.at.text()})" d={outline(item.kind)}/>
  }
}

// A reach swells with the reading at its head. If that's silent it's drawn wide and broken, since a
// thin line would look like a low river.
view Reach(course: Str, percent: Int?) {
  live thickness = 3.5 + F64(min(percent else 100, 130)) / 12.0

  <g
    class="reach"
    class.silent={percent is none}
    class.full={percent is some(full) and full >= 100}
  >
    <path class="water" d={course} style.stroke-width="{@thickness}px"/>
    <path class="current" d={course}/>
  </g>
}

view TravelTime(river: River, from: Int, hours: Int) {
  live course = reach(river, from)

  <g
    class="travel"
    data-from={river.stations[from].name}
    transform="translate({@course[@course.size / 2].text()})"
  >
    <rect x="-17" y="-8" width="34" height="16" rx="8"/>
    <text y="4">"≈{hours} h"</text>
  </g>
}

view Marker(now: Situation, id: Int, level: Level?, is_selected: Bool, on.select) {
  live station = now.river.stations[id]
  live radius = if level is none { 9.0 } else { 13.0 }

  <g
    class="marker"
    class.town={level is not none}
    data-level={level?.name}
    data-station={@station.name}
    transform="translate({place(@station.spot).text()})"
    role="button"
    tabindex="0"
    aria-label="{@station.name}, {words.reading(now, id)}"
    aria-pressed={is_selected}
    on.click={on.select()}
    on.keydown.enter={on.select()}
    on.keydown.space.prevent={on.select()}
  >
    if level is not none and now.reads_flood(id) { <circle class="ripple" r="30"/> }
    <Halo half_side={@radius + 5.0}/>
    if level is none and now.rise(id) is some(rise) and rise >= fast_rise { <RainCloud/> }
    <circle class="face" r={@radius}/>
    if now.percent_full(id) is some(percent) {
      <path class="depth" d={terrain.water_in_gauge(@radius - 2.0, percent)}/>
    } else {
      <text class="unknown" y="5">"?"</text>
    }
    <text class="name" y={-@radius - 7.0}>{@station.name}</text>
    <text class="reading" y={@radius + 16.0}>{words.reading(now, id)}</text>
  </g>
}

// A flood is a round wash of color, so the selected station gets a square outline.
view Halo(half_side: F64) {
  <rect
    class="halo"
    x={-half_side}
    y={-half_side}
    width={2.0 * half_side}
    height={2.0 * half_side}
    rx="5"
  />
}

view RainCloud() {
  <g class="cloud" transform="translate(-38 -2)">
    <path class="rain" d="M -7 4 l -3 11 M 0 4 l -3 11 M 7 4 l -3 11"/>
    <path d="M -9 3 a 5 5 0 0 1 0 -10 a 8 8 0 0 1 15 -1 a 5.5 5.5 0 0 1 3 11 Z"/>
  </g>
}
