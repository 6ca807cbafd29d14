// Logs each edge's throughput, and how long it held its producer back, at regular intervals.
import logging
import ./plan { Plan }
import ./relay { Relay }

pub type Interval = Duration where it >= 1ms, "must be at least 1ms"

// One edge's figures for the current interval.
type Meter { edge: Text, sent_at_start: Int = 0, stalled: Duration = 0s }

pub type Progress { interval: Interval, started: MonotonicTime, meters: List<Meter> }

pub fn Progress.new(plan: Plan, interval: Interval) -> Progress {
  meters = plan.edges.map(edge => Meter { edge: plan.edge_name(edge) })
  Progress { interval, started: Clock.monotonic(), meters }
}

pub fn Progress.time_left(self) -> Duration { @interval - (Clock.monotonic() - @started) }

// Counts the time since then as a stall, for each edge that's holding its producer back.
pub fn Progress.add_stalls(
  edit self,
  plan: Plan,
  relay: Relay,
  is_stuck: [Bool],
  since: MonotonicTime,
) {
  waited = Clock.monotonic() - since
  for position, edge in plan.edges {
    if relay.channel(position).holds_producer() and not is_stuck[edge.from] {
      @meters[position].stalled += waited
    }
  }
}

// Logs the current interval, and starts the next.
pub fn Progress.log(edit self, relay: Relay) {
  elapsed = Clock.monotonic() - @started
  for position, edit meter in @meters {
    channel = relay.channel(position)
    bytes = channel.sent - meter.sent_at_start
    edge: [(LogLine, LogLine); 1] = [("edge", "{meter.edge}")]
    if bytes > 0 or not channel.is_done() {
      logging.log(:info, "throughput", edge, [
        ("bytes", bytes),
        ("bytes_per_second", per_second(bytes, elapsed)),
        ("buffered", channel.buffer.size),
        ("on_disk", channel.spill.size),
      ])
    }

    if meter.stalled >= 1ms {
      logging.log(:info, "stall", edge, [("held_ms", meter.stalled.ms()), ("of_ms", elapsed.ms())])
    }

    meter.sent_at_start = channel.sent
    meter.stalled = 0s
  }

  @started = Clock.monotonic()
}

// The last interval of a run may be too short for the clock to measure.
fn per_second(bytes: Int, elapsed: Duration) -> Int {
  bytes.mul_div(1_000_000, max(elapsed.micros(), 1), :half_even) else panic("no pipe is that fast")
}

expect per_second(300, 1.5s) == 200
expect per_second(0, 0s) == 0
