// The three natural axes, each with its resistance and a button that spins the tool about it.
import icons { Icon }
import ../draw/marks
import ../orbit
import ../rules/ranking { Rank, Resistances }

pub view AxisList() {
  <section class="stack">
    <h2>"Natural axes" <small>"resistance to turning"</small></h2>
    <ul class="axes">
      for rank in Rank.all { <Axis rank={rank}/> }
    </ul>
    <p class="muted verdict">{verdict(orbit.shown.axes.resistances)}</p>
  </section>
}

view Axis(rank: Rank) {
  live resistances = orbit.shown.axes.resistances
  live percent = 100.0 * @resistances.about(rank) / @resistances.most

  <li style.color={marks.color(orbit.shown.axes, rank)}>
    <span class="letter"><span>{rank.letter}</span></span>
    <strong class="role">{@resistances.role(rank).label}</strong>
    <span class="figure">"{@resistances.figure(rank)} g·cm²"</span>
    <span class="bar" style.width="{@percent.round_to(1)}%"></span>
    <button class="small" aria-label="Spin about {rank.letter}" on.click={orbit.spin_about(rank)}>
      <Icon name={icons.rotate_cw}/>"Spin"
    </button>
  </li>
}

fn verdict(resistances: Resistances) -> Text {
  match (resistances.role(:least), resistances.role(:most)) {
    (:tied, :tied) => "All three tie, so it spins steadily about any line at all."
    (:tied, _) => "A and B tie, so there's no middle axis to flip."
    (_, :tied) => "B and C tie, so there's no middle axis to flip."
    else => "B has the middle resistance, so a spin about it can't last."
  }
}
