// A drawing toy, laid out as the front page of a newspaper.
import icons { Icon }
import widgets/shortcuts
import ./clock
import ./commands { commands, run }
import ./first_visit
import ./help { Help }
import ./newsroom { Newsroom }
import ./roster { Roster }
import ./rules/bulletin { bulletin }
import ./saving
import ./stage { Stage }
import ./studio
import ./toolbar { Toolbar }

task open_studio {
  if not saving.reopen_picture() { first_visit.begin_opening_stroke() }
  await saving.keep_saving()
}

task run_clock { await clock.keep_time() }

view Page() {
  var listener = shortcuts.Listener()
  var is_in_newsroom = false
  var shows_help = false

  <main
    class="light"
    on.keydown={if @listener.press(event, commands) is some(chosen) { run(chosen, event.repeat) }}
  >
    <header>
      <h1>"Slow Rain on Titan"</h1>
      <p>"Draw with a cloud. The methane takes its time, and the probes can't resist it."</p>
    </header>
    <figure>
      <Stage/>
      <figcaption>
        <b>"Mission Control "</b><span>{bulletin(studio.timeline.world)}</span>
      </figcaption>
    </figure>
    <aside>
      <Toolbar/>
      <button class="primary" on.click={@is_in_newsroom = true}>
        <Icon name={icons.newspaper}/>"Make the front page"
      </button>
      <Roster/>
      <button class="link" on.click={@shows_help = true}>"Tricks of the trade"</button>
    </aside>
    if @shows_help { <Help on.close={@shows_help = false}/> }
    if @is_in_newsroom { <Newsroom on.close={@is_in_newsroom = false}/> }
  </main>
}
