// The small pieces that show evidence, wherever it's mentioned.
import ../exhibits { Exhibit, label }

pub view Tag(exhibit: Exhibit) {
  <span class="tag clock-{exhibit.clock % 6}">{label(exhibit.id)}</span>
}
