// What's known about the clocks, and a chart of what that leaves open.
import ../report { Report }
import ../rules/clocks { Clocks, Guess }
import ../scale { Scale }
import ./chart { Chart }
import ./offsets { OffsetCard, OffsetSlider, ReferencePicker }

pub view ClockPanel(shown: Report, believed: Clocks) {
  var guesses = List<Guess>()
  live likely = believed.suppose(shown.reference, [])
  live tried = believed.suppose(shown.reference, @guesses)
  live ends = shown.entries.flat_map(it => [it.time.low, it.time.high]).filter_map(it => it)
  live axis = Scale(@ends + @likely.times)

  // The newest guess goes first, so that it wins and the other clocks give way.
  fn guess(clock: Size, offset: Int) {
    @guesses = [Guess { clock, offset }] + @guesses.filter(it => it.clock != clock)
  }

  <section>
    <header><h2>"How far apart the clocks were"</h2><ReferencePicker/></header>
    if shown.basis() is some(basis) {
      <p class="basis">"These offsets, and any sliders and chart, rest on {basis}."</p>
    }
    <ul>
      for offset in shown.offsets {
        <OffsetCard offset={offset} reference={shown.reference_name}>
          if believed.events.any(it => it.clock == offset.clock) {
            <OffsetSlider
              offset={offset}
              reference={shown.reference_name}
              likely={@likely.offsets[offset.clock]}
              tried={@tried.offsets[offset.clock]}
              on.guess={guess(offset.clock, value)}
            />
          }
        </OffsetCard>
      }
    </ul>
    if not shown.entries.is_empty() {
      <Chart shown={shown} links={believed.links} axis={@axis} times={@tried.times}/>
      <small class="muted">
        "A bar covers every time that your links "
        if not shown.rests_on.is_empty() { "and assumptions " }
        "allow. The dots show one possibility, and the "
        "sliders try others. Long gaps are squeezed. Each clock is taken to be off by a fixed amount."
      </small>
    }
  </section>
}
