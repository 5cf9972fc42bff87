// The controls for the brush, the whistle and Undo.
import browser
import icons { Icon }
import ./brush { Tool }
import ./paint/dots { paint_swatch }
import ./paint/pen { keep_painted }
import ./rules/cloud { largest_radius, smallest_radius }
import ./rules/sunbeam { Tone }
import ./studio

table advice(tool: Tool) -> Str {
  :cloud(:drizzle)  => "Pale and slow. Probes chase the oldest rain, so dab a decoy first."
  :cloud(:shower)   => "Drag across the ground to shade it. Hold still to make a lake."
  :cloud(:downpour) => "Black in one coat, for bold lines and the crispest silhouettes."
  :banana           => "Click to trip a probe, then rain on it. A row makes a border."
  :sunbeam          => "Dries the ground down to your tone. A probe's shadow stays dark."
}

pub view Toolbar() {
  <section aria-labelledby="weather">
    <h2 id="weather">"Today's weather"</h2>
    <div class="tools">
      <ToolButton tool={:cloud(:drizzle)}><Icon name={icons.cloud_drizzle}/>"Drizzle"</ToolButton>
      <ToolButton tool={:cloud(:shower)}><Icon name={icons.cloud_rain}/>"Shower"</ToolButton>
      <ToolButton tool={:cloud(:downpour)}>
        <Icon name={icons.cloud_rain_wind}/>"Downpour"
      </ToolButton>
      <ToolButton tool={:banana}><Icon name={icons.banana}/>"Banana"</ToolButton>
      <ToolButton tool={:sunbeam}><Icon name={icons.sparkles}/>"Sunbeam"</ToolButton>
      <div
        class="tones"
        class.shining={brush.tool == :sunbeam}
        role="group"
        aria-label="The Sunbeam's tone"
      >
        for tone in Tone.all { <ToneButton tone={tone}/> }
      </div>
      <button
        class="whistle"
        aria-pressed={studio.timeline.world.crew.is_called}
        on.click={studio.act(:whistle)}
      >
        <Icon name={icons.whistle}/>"Whistle"
      </button>
    </div>
    <p class="advice">{advice(brush.tool)}</p>
    <label>
      "Cloud size"
      <input
        type="range"
        min={smallest_radius}
        max={largest_radius}
        step="5"
        value={Int(brush.radius)}
        on.input={brush.resize(value)}
      />
    </label>
    <div class="edits">
      <button disabled={not studio.timeline.can_undo()} on.click={studio.undo()}>
        <Icon name={icons.rewind}/>"Undo"
      </button>
      <button disabled={not studio.timeline.can_redo()} on.click={studio.redo()}>
        <Icon name={icons.fast_forward}/>"Redo"
      </button>
      <button disabled={studio.is_blank} on.click={studio.act(:dry_out)}>
        <Icon name={icons.sun}/>"Dry out"
      </button>
    </div>
  </section>
}

view ToolButton(tool: Tool, children: view()) {
  <button aria-pressed={brush.tool == tool} on.click={brush.choose(tool)}>children()</button>
}

view ToneButton(tone: Tone) {
  <button aria-pressed={brush.tone == tone} on.click={brush.choose_tone(tone)}>
    <canvas
      width="48"
      height="48"
      aria-hidden="true"
      on.mount={await keep_painted(element, pen => paint_swatch(pen, tone.level, 24))}
    ></canvas>
    {tone.title}
  </button>
}
