// A row for each event. Its bar covers every time that the links and the assumptions allow, and its
// dot is its time in one scenario.
import ../exhibits { label }
import ../report { Entry, Report }
import ../rules/clocks { Link }
import ../scale { Scale }
import ../state/selection
import ./evidence { Tag }

const row_pixels = 24

// `times` has each event's time on the reference clock, in the scenario to draw.
pub view Chart(shown: Report, links: [Link], axis: Scale, times: [Int]) {
  live heights = Map.of(List.filled_by(shown.entries.size, row => row), row => {
    (shown.entries[row].exhibit.position, row * row_pixels + row_pixels / 2)
  })

  ticks = axis.ticks(27.0)

  <div class="chart">
    for i, step in shown.steps() key i {
      <div class.band={step.size > 1}>
        for entry in step key entry.exhibit.id {
          <Row
            entry={entry}
            axis={axis}
            time={times[entry.exhibit.position]}
            span={shown.dial.span(entry.time)}
          />
        }
      </div>
    }
    <svg aria-hidden="true">
      <marker
        id="arrowhead"
        viewBox="0 0 8 8"
        refX="14"
        refY="4"
        markerWidth="5"
        markerHeight="5"
        orient="auto"
      >
        <path d="M0 0L8 4L0 8z"/>
      </marker>
      for tick in ticks {
        <line class="rule" x1="{tick.x}%" x2="{tick.x}%" y1="0" y2="100%"/>
      }
      for i, link in links key i {
        <Arrow
          from={(axis.x(times[link.cause]), @heights.get(link.cause))}
          to={(axis.x(times[link.effect]), @heights.get(link.effect))}
        />
      }
    </svg>
    <div class="axis" aria-hidden="true">
      for tick in ticks {
        <span style.left="{tick.x}%" class.last={tick.x > 90.0}>{shown.dial.time(tick.time)}</span>
      }
    </div>
  </div>
}

// It turns a corner, since a straight one would run through the dots of the rows in between.
view Arrow(from: (F64, Int?), to: (F64, Int?)) {
  <line class="arrow across" x1="{from.0}%" y1={from.1} x2="{to.0}%" y2={from.1}/>
  <line
    class="arrow down"
    x1="{to.0}%"
    y1={from.1}
    x2="{to.0}%"
    y2={to.1}
    marker-end="url(#arrowhead)"
  />
}

view Row(entry: Entry, axis: Scale, time: Int, span: Str) {
  exhibit = entry.exhibit
  left = entry.time.low.map(it => axis.x(it)) else 0.0
  right = entry.time.high.map(it => axis.x(it)) else 100.0

  <button
    class="plain chart-row clock-{exhibit.clock % 6}"
    style.height="{row_pixels}px"
    aria-label="{label(exhibit.id)}, {span}"
    aria-pressed={exhibit.id == selection.selected?.id}
    on.click={selection.pick(entry.exhibit)}
  >
    <span class="caption">
      <Tag exhibit={exhibit}/><span class="words">{exhibit.caption()}</span>
    </span>
    <span class="track">
      <span
        class="bar"
        class.open-left={entry.time.low is none}
        class.open-right={entry.time.high is none}
        style.left="{left}%"
        style.width="{right - left}%"
        data-tip={span}
      ></span>
      <span class="dot" style.left="{axis.x(time)}%"></span>
    </span>
  </button>
}
