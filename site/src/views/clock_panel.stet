// What's known about the clocks.
import ../report { Report }
import ./offsets { OffsetCard, ReferencePicker }

pub view ClockPanel(shown: Report) {
  <section>
    <header><h2>"How far apart the clocks were"</h2><ReferencePicker/></header>
    <ul>
      for offset in shown.offsets {
        <OffsetCard offset={offset} reference={shown.reference_name}/>
      }
    </ul>
  </section>
}
