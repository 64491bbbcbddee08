// The side of the page that says what follows from the evidence.
import widgets/tabs
import ../report { Report }
import ../rules/clocks { Clocks }
import ../state/findings
import ../state/store
import ./assumption_cards { Assumptions }
import ./clock_panel { ClockPanel }
import ./links { Contradictions, Links }
import ./steps { Steps }

type Tab = timeline | links | assumptions

pub view Results() {
  var open = Tab.timeline

  <section class="results" aria-label="Findings">
    <tabs.Tabs
      id="findings"
      class="tabs"
      aria-label="Findings"
      items={Tab.all}
      selected={@open}
      on.select={@open = value}
    >
      view label(tab) {
        match tab {
          :timeline => "Timeline"
          :links => "Links ({store.current.links.all.size})"
          :assumptions => "Assumptions ({store.current.assumptions.size})"
        }
        if tab is :timeline and findings.outcome is :contradictory(found) {
          <span class="badge danger">
            {found.size.with_noun("contradiction", "contradictions")}
          </span>
        }
      }
    </tabs.Tabs>
    <tabs.Panel id="findings" class="panel" key={@open}>
      if @open is :links {
        <Links/>
      } else if @open is :assumptions {
        <Assumptions/>
      } else if findings.outcome is :contradictory(found) {
        <Contradictions found={found}/>
      } else if findings.outcome is :consistent(_, believed) and findings.shown is some(shown) {
        <Timeline shown={shown} believed={believed}/>
      }
    </tabs.Panel>
  </section>
}

view Timeline(shown: Report, believed: Clocks) {
  // The key resets the sliders whenever the ranges that they cover have changed.
  if not shown.offsets.is_empty() {
    <ClockPanel key={shown.offsets} shown={shown} believed={believed}/>
  }
  <section>
    <h2>"What happened"</h2>
    if shown.entries.is_empty() {
      <p class="muted summary">"The lines that you highlight will be put in order here."</p>
      <Guide/>
    } else {
      <p class="muted summary">"{shown.summary()} {shown.time_note()}"</p>
      if shown.basis() is some(basis) {
        <p class="basis">"These steps, times and delays rest on {basis}."</p>
      }
      <Steps shown={shown} believed={believed}/>
    }
  </section>
}

view Guide() {
  <ol class="guide">
    <li><strong>"Highlight"</strong>" each telling line, and note what it tells you."</li>
    <li>
      <strong>"Link"</strong>
      " pairs where one must have come first, such as a request being sent and its arrival. "
      "A link in each direction limits a clock from both sides."
    </li>
    <li><strong>"Export"</strong>" the timeline for your postmortem."</li>
  </ol>
}
