// A drawing toy, laid out as the front page of a newspaper.
import widgets/shortcuts
import ./commands { commands, run }
import ./roster { Roster }
import ./rules/bulletin { bulletin }
import ./stage { Stage }
import ./studio
import ./toolbar { Toolbar }

view Page() {
  var listener = shortcuts.Listener()

  <main
    class="light"
    on.keydown={if @listener.press(event, commands) is some(chosen) { run(chosen) }}
  >
    <header>
      <h1>"Slow Rain on Titan"</h1>
      <p>"Draw with a cloud. The rain takes its time, and the probes can't resist it."</p>
    </header>
    <figure>
      <Stage/>
      <figcaption>
        <b>"Mission Control "</b><span>{bulletin(studio.timeline.world)}</span>
      </figcaption>
    </figure>
    <aside>
      <Toolbar/>
      <Roster/>
    </aside>
  </main>
}
