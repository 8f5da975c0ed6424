import ./orbit
import ./views/stage { Stage }

view Page() {
  <main class="dark">
    <section class="stage">
      <Stage/>
      <hgroup>
        <h1>"Tumbling Tools in Orbit"</h1>
        <p>"Nothing touches it, and still it turns around."</p>
      </hgroup>
      <p class="counter"><strong>"{orbit.motion.flips.count}"</strong>"flips"</p>
    </section>
  </main>
}
