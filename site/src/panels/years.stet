// The year that's shown, above a chart of when each patch is linked.
import icons { Icon }
import ../rules/species { last_year }
import ../rules/timeline { Band }
import ../state/outlook
import ../state/planner
import ../wording

const year_count = last_year + 1
const row_pixels = 16

// How much of the chart's width this many years take.
fn percent(years: Int) -> F64 { 100.0 * F64(years) / F64(year_count) }

pub view Years() {
  live chart = timeline.of(planner.settled, outlook.animal)

  <section class="years" aria-label="Links year by year">
    <PlayButton/>
    <input
      type="range"
      aria-label="Year"
      min="0"
      max={last_year}
      value={outlook.year}
      on.input={outlook.show_year(value.clamp(0, last_year))}
    />
    <ol class="names" aria-hidden="true">
      for id in @chart.rows {
        <li style.height="{row_pixels}px">{outlook.patches[id].name}</li>
      }
    </ol>
    <Chart bands={@chart.bands}/>
    <div class="axis" aria-hidden="true">
      for year in 0..=last_year by 5 {
        <span style.left="{percent(year)}%" style.width="{percent(1)}%">"{year}"</span>
      }
    </div>
  </section>
}

view PlayButton() {
  <div class="now">
    <button
      class="primary icon"
      aria-label={if outlook.is_playing { "Pause" } else { "Watch it grow" }}
      data-tip={if outlook.is_playing { "Pause" } else { "Watch it grow" }}
      on.click={outlook.toggle_playing()}
    >
      <Icon name={if outlook.is_playing { icons.pause } else { icons.play }}/>
    </button>
    <h2>"Year {outlook.year}"</h2>
  </div>
}

view Chart(bands: [Band]) {
  var is_dragging = false

  fn scrub(event: PointerEvent) {
    if @is_dragging {
      outlook.show_year(
        (event.x / event.width * F64(year_count)).floor().to_int_clamped(0, last_year)
      )
    }
  }

  <div
    class="chart"
    on.pointerdown={
      @is_dragging = event.button == 0
      scrub(event)
    }
    on.pointermove={scrub(event)}
    on.pointerup={@is_dragging = false}
    on.pointercancel={@is_dragging = false}
  >
    <div class="marker" style.left="{percent(outlook.year)}%" style.width="{percent(1)}%"></div>
    for i, band in bands key i { <BandBar band={band}/> }
  </div>
}

view BandBar(band: Band) {
  live size = band.group.members.size
  live story = "{wording.names(outlook.patches, band.group)}: linked from year {band.from}"

  <div
    class="band group-{band.group.leader}"
    class.linked={@size > 1}
    class.current={band.from <= outlook.year <= band.to}
    style.top="{band.top * row_pixels}px"
    style.height="{@size * row_pixels}px"
    style.left="{percent(band.from)}%"
    style.width="{percent(band.to - band.from + 1)}%"
  >
    if @size > 1 {
      <div role="img" aria-label={@story} data-tip={@story}>
        <span class="words">
          <b>"{@size}"</b>
          <span class="since">" linked from year {band.from}"</span>
          <span class="area">" · {band.group.hectares(outlook.patches)} ha of old forest"</span>
        </span>
      </div>
    }
  </div>
}
