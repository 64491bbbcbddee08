// The side of the page that says what follows from the evidence.
import ./links { Links }

pub view Results() {
  <section class="results" aria-label="Findings"><Links/></section>
}
