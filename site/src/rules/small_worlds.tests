// Worlds so small that a test can try every scenario, and so knows the right answers without
// any of the code that it checks.
import ./beliefs { Belief, Placed }
import ./clocks { Event, Link }
import ./range { Range }

pub const clock_count = 3
pub const event_count = 4

pub type Clock = Int where 0 <= it < clock_count
pub type Tick = Int where 0 <= it <= 2
pub type Position = Int where 0 <= it < event_count
pub data Stamp { clock: Clock, tick: Tick, is_coarse: Bool }
pub data World { stamps: [Stamp; 4], pairs: List<(Position, Position)> }
pub data Happening { offsets: List<Int>, times: List<Int> }

// No offset that's limited in such a world is as large as this.
pub const far = 9

// An event whose clock showed just this tick.
pub fn at(clock: Size, tick: Int) -> Event {
  Event { clock, reading: Range { low: tick, high: tick } }
}

fn Stamp.last_tick(self) -> Int {
  if @is_coarse { @tick + 1 } else { @tick }
}

pub fn World.events(self) -> List<Event> {
  @stamps.map(it => Event {
    clock: it.clock,
    reading: Range { low: it.tick, high: it.last_tick() },
  })
}

pub fn World.links(self) -> List<Link> {
  @pairs.first_items(5).map(((cause, effect)) => Link { cause, effect })
}

// Every way that things could have happened, with the first clock taken to be right.
pub fn World.happenings(self, links: [Link]) -> List<Happening> {
  var found = List<Happening>()
  for second in -far..=far {
    for third in -far..=far {
      offsets: List<Int> = [0, second, third]
      for times in @true_times(offsets) {
        if links.all(link => times[link.cause] < times[link.effect]) {
          found.push(Happening { offsets, times })
        }
      }
    }
  }

  found
}

fn World.true_times(self, offsets: [Int]) -> List<List<Int>> {
  var ways: List<List<Int>> = [[]]
  for stamp in @stamps {
    var longer = List<List<Int>>()
    for tick in stamp.tick..=stamp.last_tick() {
      for way in ways { longer.push(way + [tick - offsets[stamp.clock]]) }
    }

    ways = longer
  }

  ways
}

pub type Slack = Int where 0 <= it <= 1
pub type Lead = Int where -1 <= it <= 1

// `in_order` has each event's line, if it's in that log.
pub type Hunch =
  | close(clocks: [Bool; 3], within: Slack)
  | ahead(clock: Clock, other: Clock, least: Lead, slack: Slack)
  | in_order(lines: [Tick?; 4])

pub fn as_beliefs(hunches: [Hunch]) -> List<Belief> {
  List.filled_by(min(hunches.size, 3), id => Belief {
    id,
    rule: match hunches[id] {
      :close(clocks, within) =>
        :close([0, 1, 2].filter_map(it => if clocks[it] { Size.of(it) } else { none }), within)
      :ahead(clock, other, least, slack) => :ahead(clock, other, least, least + slack)
      :in_order(lines) =>
        :in_order([0, 1, 2, 3].filter_map(event => Placed { event, line: try lines[event] }))
    },
  })
}

// The ways in which the assumptions are true too.
pub fn World.believed(self, links: [Link], assumed: [Belief]) -> List<Happening> {
  @happenings(links).filter(way => assumed.all(belief => way.bears_out(belief)))
}

pub fn Happening.bears_out(self, belief: Belief) -> Bool {
  match belief.rule {
    :close(clocks, within) => {
      offsets = clocks.map(it => @offsets[it])
      (offsets.max() else 0) - (offsets.min() else 0) <= within
    }
    :ahead(clock, other, least, most) => least <= @offsets[clock] - @offsets[other] <= most
    :in_order(lines) =>
      lines.all(a => lines.all(b => a.line >= b.line or @times[a.event] < @times[b.event]))
  }
}
