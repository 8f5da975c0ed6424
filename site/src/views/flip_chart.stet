// The chart below the cabin.
import browser
import ../draw/camera { Frame }
import ../draw/chart
import ../draw/ink { Pen }
import ../orbit
import ./painting { keep_painted }

pub view FlipChart() {
  <section class="instrument">
    <h2>"Which way B points" <small>"a flip goes from band to band"</small></h2>
    if orbit.shown.axes.resistances.has_unstable_axis() {
      <canvas
        class="chart"
        role="img"
        aria-label="A chart of the unstable axis's direction over time"
        on.mount={await keep_painted(element, paint_chart)}
      ></canvas>
    } else {
      <p class="muted">"With a tie there's no unstable axis to watch."</p>
    }
  </section>
}

fn paint_chart(pen: Pen, frame: Frame) { chart.draw(pen, frame, orbit.book) }
