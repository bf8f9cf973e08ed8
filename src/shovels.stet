// When a shovel waited for trucks, and when trucks waited for it.
import json { Json }
import ./phases { Phase, Stretch }
import ./spans { Second, Span }

// A shovel that has had no truck for this many seconds is taken to be out of use, and not waiting.
pub const max_wait_seconds = 3_600

// Waits that differ by no more than this percentage of the working time are in balance.
const balance_percent = 5

// In the second and third, trucks are waiting for the shovel.
pub type Activity =
  | loading
  | loading_with_queue
  | idle_with_trucks
  | waiting_for_trucks
  | unobserved
  | out_of_use

pub data Period { span: Span, activity: Activity }
pub data Shovel { name: Text, periods: List<Period>, truck_seconds_queuing: Int }

// `fleet` has to begin `max_wait_seconds` before `span`.
pub fn study(names: [Text], fleet: [Stretch], span: Span) -> List<Shovel> {
  heard = spans.union(fleet.filter(it => it.phase is not :unobserved).map(it => it.span))
  names.map(name => {
    near = fleet.filter(stretch => stretch.site == some(name))
    queues = near.filter(it => it.phase is :queuing).filter_map(it => it.span.overlap(span))
    Shovel {
      name,
      periods: Signs(near, heard).periods(span),
      truck_seconds_queuing: queues.sum(queue => queue.seconds()),
    }
  })
}

// The times at which each thing was true of one shovel, as spans that are in order and apart.
data Signs {
  loading: List<Span>,
  queuing: List<Span>,
  standing: List<Span>,
  silent: List<Span>,  // A truck fell silent here, so it may have been loaded unseen.
  in_use: List<Span>,
  heard: List<Span>,  // Some truck was reporting, so the mine's network was up.
}

fn Signs.new(near: [Stretch], heard: [Span]) -> Signs {
  in_use = near
    .filter(it => it.phase is not :unobserved)
    .map(it => Span { start: it.span.start, end: it.span.end + max_wait_seconds })
  Signs {
    loading: times_of(near, :loading),
    queuing: times_of(near, :queuing),
    standing: times_of(near, :stopped),
    silent: times_of(near, :unobserved),
    in_use: spans.union(in_use),
    heard,
  }
}

fn times_of(stretches: [Stretch], phase: Phase) -> List<Span> {
  spans.union(stretches.filter(it => it.phase == phase).map(it => it.span))
}

fn includes(times: [Span], at: Second) -> Bool {
  times.get(times.partition_point(it => it.end <= at)) is some(span) and span.has(at)
}

fn Signs.activity_at(self, at: Second) -> Activity {
  if includes(@queuing, at) { return :loading_with_queue }
  if includes(@loading, at) { return :loading }
  if includes(@silent, at) { return :unobserved }
  if includes(@standing, at) { return :idle_with_trucks }
  if not includes(@heard, at) { return :unobserved }
  if includes(@in_use, at) { :waiting_for_trucks } else { :out_of_use }
}

fn Signs.periods(self, span: Span) -> List<Period> {
  var ends: List<Second> = [span.end]
  for time in @loading + @queuing + @standing + @silent + @in_use + @heard {
    ends.extend([time.start, time.end])
  }

  var periods = List<Period>(), start = span.start
  for end in ends.sorted() {
    if end <= start or end > span.end { continue }
    activity = @activity_at(start)
    if edit periods.last() is some(last) and last.activity == activity {
      last.span.end = end
    } else {
      periods.push(Period { span: Span { start, end }, activity })
    }

    start = end
  }

  periods
}

pub type Bottleneck = trucks | shovels | neither

pub data Verdict is Json {
  held_up_by: Bottleneck,
  loading_seconds: Int,
  shovel_waited_seconds: Int,
  trucks_waited_seconds: Int,  // however many trucks there were
}

pub fn judge(periods: [Period]) -> Verdict {
  alone = seconds_of(periods, :loading)
  with_queue = seconds_of(periods, :loading_with_queue)
  shovel_waited = seconds_of(periods, :waiting_for_trucks)
  trucks_waited = with_queue + seconds_of(periods, :idle_with_trucks)
  working = alone + shovel_waited + trucks_waited
  is_balanced = (shovel_waited - trucks_waited).abs() * 100 <= working * balance_percent
  Verdict {
    held_up_by: if is_balanced {
      :neither
    } else if shovel_waited > trucks_waited {
      :trucks
    } else {
      :shovels
    },
    loading_seconds: alone + with_queue,
    shovel_waited_seconds: shovel_waited,
    trucks_waited_seconds: trucks_waited,
  }
}

fn seconds_of(periods: [Period], activity: Activity) -> Int {
  periods.filter(period => period.activity == activity).sum(period => period.span.seconds())
}
