// A drawing toy, laid out as the front page of a newspaper.
import icons { Icon }
import widgets/shortcuts
import ./commands { commands, run }
import ./newsroom { Newsroom }
import ./roster { Roster }
import ./rules/bulletin { bulletin }
import ./stage { Stage }
import ./studio
import ./toolbar { Toolbar }

view Page() {
  var listener = shortcuts.Listener()
  var is_in_newsroom = false

  <main
    class="light"
    on.keydown={if @listener.press(event, commands) is some(chosen) { run(chosen) }}
  >
    <header>
      <h1>"Slow Rain on Titan"</h1>
      <p>"Draw with a cloud. The rain takes its time, and the probes can't resist it."</p>
    </header>
    <figure>
      <Stage/>
      <figcaption>
        <b>"Mission Control "</b><span>{bulletin(studio.timeline.world)}</span>
      </figcaption>
    </figure>
    <aside>
      <Toolbar/>
      <button class="primary" on.click={@is_in_newsroom = true}>
        <Icon name={icons.newspaper}/>"Make the front page"
      </button>
      <Roster/>
    </aside>
    if @is_in_newsroom { <Newsroom on.close={@is_in_newsroom = false}/> }
  </main>
}
