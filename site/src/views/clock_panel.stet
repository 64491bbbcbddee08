// What's known about the clocks, and a chart of what that leaves open.
import ../report { Report }
import ../rules/clocks { Clocks }
import ../scale { Scale }
import ./chart { Chart }
import ./offsets { OffsetCard, ReferencePicker }

pub view ClockPanel(shown: Report, known: Clocks) {
  live likely = known.suppose(shown.reference, [])
  live ends = shown.entries.flat_map(it => [it.time.low, it.time.high]).filter_map(it => it)
  live axis = Scale(@ends + @likely.times)

  <section>
    <header><h2>"How far apart the clocks were"</h2><ReferencePicker/></header>
    <ul>
      for offset in shown.offsets {
        <OffsetCard offset={offset} reference={shown.reference_name}/>
      }
    </ul>
    if not shown.entries.is_empty() {
      <Chart shown={shown} links={known.links} axis={@axis} times={@likely.times}/>
      <small class="muted">
        "A bar covers every time that your links allow, and the dots show one possibility. "
        "Long gaps are squeezed."
      </small>
    }
  </section>
}
