// Worlds so small that a test can try every scenario, and so knows the right answers without
// any of the code that it checks.
import ./clocks { Event, Link }
import ./range { Range }

pub const clock_count = 3
pub const event_count = 4

pub type Clock = Int where 0 <= it < clock_count
pub type Tick = Int where 0 <= it <= 2
pub type Position = Int where 0 <= it < event_count
pub data Stamp { clock: Clock, tick: Tick, is_coarse: Bool }
pub data World { stamps: [Stamp; 4], pairs: List<(Position, Position)> }
pub data Happening { offsets: List<Int>, times: List<Int> }

// No offset that's limited in such a world is as large as this.
pub const far = 9

fn Stamp.last_tick(self) -> Int {
  if @is_coarse { @tick + 1 } else { @tick }
}

pub fn World.events(self) -> List<Event> {
  @stamps.map(it => Event {
    clock: it.clock,
    reading: Range { low: it.tick, high: it.last_tick() },
  })
}

pub fn World.links(self) -> List<Link> {
  @pairs.first_items(5).map(((cause, effect)) => Link { cause, effect })
}

// Every way that things could have happened, with the first clock taken to be right.
pub fn World.happenings(self, links: [Link]) -> List<Happening> {
  var found = List<Happening>()
  for second in -far..=far {
    for third in -far..=far {
      offsets: List<Int> = [0, second, third]
      for times in @true_times(offsets) {
        if links.all(link => times[link.cause] < times[link.effect]) {
          found.push(Happening { offsets, times })
        }
      }
    }
  }

  found
}

fn World.true_times(self, offsets: [Int]) -> List<List<Int>> {
  var ways: List<List<Int>> = [[]]
  for stamp in @stamps {
    var longer = List<List<Int>>()
    for tick in stamp.tick..=stamp.last_tick() {
      for way in ways { longer.push(way + [tick - offsets[stamp.clock]]) }
    }

    ways = longer
  }

  ways
}
