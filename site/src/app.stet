// A drawing toy, laid out as the front page of a newspaper.
import ./stage { Stage }

view Page() {
  <main class="light">
    <header>
      <h1>"Slow Rain on Titan"</h1>
      <p>"Draw with a cloud. The rain takes its time, and the probes can't resist it."</p>
    </header>
    <figure>
      <Stage/>
    </figure>
  </main>
}
