// The controls for the brush and for Undo.
import icons { Icon }
import ./rules/cloud { Rain, largest_radius, smallest_radius }
import ./studio

table advice(rain: Rain) -> Str {
  :drizzle  => "Pale and slow. Probes chase the oldest rain, so dab some far away as a decoy."
  :shower   => "Drag across the ground to shade it. Hold still, and the dots swell into a lake."
  :downpour => "Black in one coat. It's the best for lines, and for printing a fallen probe."
}

pub view Toolbar() {
  <section aria-labelledby="weather">
    <h2 id="weather">"Today's weather"</h2>
    <div class="tools">
      for rain in Rain.all {
        <button aria-pressed={studio.brush.rain == rain} on.click={studio.choose_rain(rain)}>
          match rain {
            :drizzle => <Icon name={icons.cloud_drizzle}/>
            :shower => <Icon name={icons.cloud_rain}/>
            :downpour => <Icon name={icons.cloud_rain_wind}/>
          }
          {rain.label}
        </button>
      }
    </div>
    <p class="advice">{advice(studio.brush.rain)}</p>
    <label>
      "Cloud size"
      <input
        type="range"
        min={smallest_radius}
        max={largest_radius}
        step="5"
        value={Int(studio.brush.radius)}
        on.input={studio.resize_cloud(value)}
      />
    </label>
    <div class="edits">
      <button disabled={not studio.timeline.can_undo()} on.click={studio.undo()}>
        <Icon name={icons.rewind}/>"Undo"
      </button>
      <button disabled={not studio.timeline.can_redo()} on.click={studio.redo()}>
        <Icon name={icons.fast_forward}/>"Redo"
      </button>
      <button disabled={studio.is_blank} on.click={studio.dry_out()}>
        <Icon name={icons.sun}/>"Dry out"
      </button>
    </div>
  </section>
}
