// When a shovel waited for trucks, and when trucks waited for it.
import json { Json }
import ./phases { Phase, Stretch }
import ./spans { Second, Span, are_apart, include }

// A shovel that has had no truck for this many seconds is taken to be out of use, and not waiting.
pub const max_wait_seconds = 3_600

// Waits that differ by no more than this percentage of the working time are in balance.
const balance_percent = 5

// In the second and third, trucks are waiting for the shovel.
pub type Activity =
  | loading
  | loading_with_queue
  | idle_with_trucks
  | waiting_for_trucks
  | unobserved
  | out_of_use

pub data Period { span: Span, activity: Activity }
pub data Shovel { name: Text, periods: List<Period>, truck_seconds_queuing: Int }

// `fleet` has to begin `max_wait_seconds` before `span`.
pub fn study(names: [Text], fleet: [Stretch], span: Span) -> List<Shovel> {
  require span.start <= span.end
  claim result.size == names.size
  claim every i, shovel in result { shovel.name == names[i] and is_true_to(shovel, fleet, span) }

  heard = spans.union(fleet.filter(it => it.phase is not :unobserved).map(it => it.span))
  var found = List<Shovel>()
  for name in names { found.push(Shovel(name, fleet, heard, span)) }

  found
}

// Its periods fill the span, and each says what was so at every second of it.
spec fn is_true_to(shovel: Shovel, fleet: [Stretch], span: Span) -> Bool {
  fill(shovel.periods, span.start, span.end)
    and shovel.truck_seconds_queuing == fleet.sum(it => seconds_queuing(it, shovel.name, span))
    and every period in shovel.periods {
      every at in period.span.start..period.span.end {
        period.activity == true_activity(fleet, shovel.name, at)
      }
    }
}

spec fn fill(periods: [Period], start: Second, end: Second) -> Bool {
  (periods.last()?.span.end else start) == end and every i, period in periods {
    period.span.start == (if i == 0 { start } else { periods[i - 1].span.end })
      and period.span.start < period.span.end
  }
}

spec fn true_activity(fleet: [Stretch], shovel: Text, at: Second) -> Activity {
  if was_at(fleet, shovel, :queuing, at) { return :loading_with_queue }
  if was_at(fleet, shovel, :loading, at) { return :loading }
  if was_at(fleet, shovel, :unobserved, at) { return :unobserved }
  if was_at(fleet, shovel, :stopped, at) { return :idle_with_trucks }
  if not was_heard(fleet, at) { return :unobserved }
  if had_truck_in_last_hour(fleet, shovel, at) { :waiting_for_trucks } else { :out_of_use }
}

spec fn was_at(fleet: [Stretch], shovel: Text, phase: Phase, at: Second) -> Bool {
  any it in fleet {
    it.site == some(shovel) and it.phase == phase and it.span.start <= at < it.span.end
  }
}

spec fn was_heard(fleet: [Stretch], at: Second) -> Bool {
  any it in fleet {
    it.phase is not :unobserved and it.span.start <= at < it.span.end
  }
}

spec fn had_truck_in_last_hour(fleet: [Stretch], shovel: Text, at: Second) -> Bool {
  any it in fleet {
    it.site == some(shovel)
      and it.phase is not :unobserved
      and it.span.start <= at < it.span.end + 3_600
  }
}

spec fn seconds_queuing(stretch: Stretch, shovel: Text, span: Span) -> Int {
  if stretch.site != some(shovel) or stretch.phase is not :queuing { return 0 }
  max(min(stretch.span.end, span.end) - max(stretch.span.start, span.start), 0)
}

fn Shovel.new(name: Text, fleet: [Stretch], heard: [Span], span: Span) -> Shovel {
  proved require span.start <= span.end and are_apart(heard)
  proved require every at: Second { include(heard, at) == was_heard(fleet, at) }
  claim result.name == name and is_true_to(result, fleet, span)

  near = fleet.filter(stretch => stretch.site == some(name))
  signs = Signs(near, heard)

  prove every at: Second {
    include(signs.in_use, at) == had_truck_in_last_hour(fleet, name, at)
  }

  prove every at: Second { signs.shown_at(at) == true_activity(fleet, name, at) }
  var truck_seconds_queuing = 0
  for stretch in fleet {
    if stretch.phase is :queuing and stretch.site == some(name) {
      truck_seconds_queuing += stretch.span.overlap(span)?.seconds() else 0
    }
  }

  Shovel { name, periods: signs.periods(span), truck_seconds_queuing }
}

// The times at which each thing was true of one shovel, as spans that are in order and apart.
data Signs {
  loading: List<Span>,
  queuing: List<Span>,
  standing: List<Span>,
  silent: List<Span>,  // A truck fell silent here, so it may have been loaded unseen.
  in_use: List<Span>,
  heard: List<Span>,  // Some truck was reporting, so the mine's network was up.
}

spec fn Signs.are_valid(self) -> Bool {
  are_apart(@loading)
    and are_apart(@queuing)
    and are_apart(@standing)
    and are_apart(@silent)
    and are_apart(@in_use)
    and are_apart(@heard)
}

spec fn Signs.shown_at(self, at: Second) -> Activity {
  if include(@queuing, at) { return :loading_with_queue }
  if include(@loading, at) { return :loading }
  if include(@silent, at) { return :unobserved }
  if include(@standing, at) { return :idle_with_trucks }
  if not include(@heard, at) { return :unobserved }
  if include(@in_use, at) { :waiting_for_trucks } else { :out_of_use }
}

fn Signs.new(near: [Stretch], heard: [Span]) -> Signs {
  claim if are_apart(heard) { result.are_valid() }

  in_use = near
    .filter(it => it.phase is not :unobserved)
    .map(it => Span { start: it.span.start, end: it.span.end + max_wait_seconds })
  Signs {
    loading: times_of(near, :loading),
    queuing: times_of(near, :queuing),
    standing: times_of(near, :stopped),
    silent: times_of(near, :unobserved),
    in_use: spans.union(in_use),
    heard,
  }
}

fn times_of(stretches: [Stretch], phase: Phase) -> List<Span> {
  claim are_apart(result)
  claim every at: Second {
    include(result, at)
      == any it in stretches { it.phase == phase and it.span.start <= at < it.span.end }
  }

  spans.union(stretches.filter(it => it.phase == phase).map(it => it.span))
}

fn includes(times: [Span], at: Second) -> Bool {
  claim if are_apart(times) { result == include(times, at) }

  times.get(times.partition_point(it => it.end <= at)) is some(span) and span.has(at)
}

fn Signs.activity_at(self, at: Second) -> Activity {
  claim if @are_valid() { result == @shown_at(at) }

  if includes(@queuing, at) { return :loading_with_queue }
  if includes(@loading, at) { return :loading }
  if includes(@silent, at) { return :unobserved }
  if includes(@standing, at) { return :idle_with_trucks }
  if not includes(@heard, at) { return :unobserved }
  if includes(@in_use, at) { :waiting_for_trucks } else { :out_of_use }
}

// The times at which the activity may change, and `last`, in order.
fn Signs.changes(self, last: Second) -> List<Second> {
  claim result.has(last) and every j, later in result {
    every i in 0..j { result[i] <= later }
  }

  claim has_ends(result, @loading) and has_ends(result, @queuing) and has_ends(result, @standing)
  claim has_ends(result, @silent) and has_ends(result, @in_use) and has_ends(result, @heard)

  all = @loading + @queuing + @standing + @silent + @in_use + @heard
  var ends: List<Second> = [last]
  for done, time in all {
    invariant ends.has(last) and has_ends(ends, all[..done])

    ends.extend([time.start, time.end])
  }

  ends.sorted()
}

spec fn has_ends(ends: [Second], times: [Span]) -> Bool {
  every time in times { ends.has(time.start) and ends.has(time.end) }
}

proof fn holds_between_ends(ends: [Second], times: [Span], start: Second, end: Second) {
  require has_ends(ends, times), every other in ends { other <= start or end <= other }
  claim every at in start..end { include(times, at) == include(times, start) }
}

fn Signs.periods(self, span: Span) -> List<Period> {
  proved require @are_valid() and span.start <= span.end
  claim fill(result, span.start, span.end)
  claim every period in result {
    every at in period.span.start..period.span.end { period.activity == @shown_at(at) }
  }

  ends = @changes(span.end)
  var periods = List<Period>(), start = span.start
  for done, end in ends {
    invariant fill(periods, span.start, start) and start <= span.end
    invariant every i in 0..done { ends[i] <= start or ends[i] > span.end }

    if end <= start or end > span.end { continue }
    activity = @activity_at(start)

    // No sign begins or ends in between, so the activity at `start` holds until `end`.
    prove every at in start..end { activity == @shown_at(at) } by {
      holds_between_ends(ends, @loading, start, end)
      holds_between_ends(ends, @queuing, start, end)
      holds_between_ends(ends, @standing, start, end)
      holds_between_ends(ends, @silent, start, end)
      holds_between_ends(ends, @in_use, start, end)
      holds_between_ends(ends, @heard, start, end)
    }

    if edit periods.last() is some(last) and last.activity == activity {
      last.span.end = end
    } else {
      periods.push(Period { span: Span { start, end }, activity })
    }

    start = end
  }

  periods
}

pub type Bottleneck = trucks | shovels | neither

pub data Verdict is Json {
  held_up_by: Bottleneck,
  loading_seconds: Int,
  shovel_waited_seconds: Int,
  trucks_waited_seconds: Int,  // however many trucks there were
}

pub fn judge(periods: [Period]) -> Verdict {
  require periods.all(period => period.span.start <= period.span.end)
  spec for_trucks = time_in(periods, :waiting_for_trucks)
  spec for_shovel = time_in(periods, :loading_with_queue) + time_in(periods, :idle_with_trucks)
  spec work = for_trucks + for_shovel + time_in(periods, :loading)
  claim result.shovel_waited_seconds == for_trucks and result.trucks_waited_seconds == for_shovel
  claim result.loading_seconds == time_in(periods, :loading) + time_in(periods, :loading_with_queue)
  claim (result.held_up_by is :trucks) == ((for_trucks - for_shovel) * 20 > work)
  claim (result.held_up_by is :shovels) == ((for_shovel - for_trucks) * 20 > work)

  // Nobody is sent more trucks for a shovel that never waited, nor the other way round.
  claim if result.held_up_by is :trucks {
    any it in periods { it.activity is :waiting_for_trucks }
  }

  claim if result.held_up_by is :shovels {
    any it in periods { it.activity is :loading_with_queue | :idle_with_trucks }
  }

  alone = seconds_of(periods, :loading)
  with_queue = seconds_of(periods, :loading_with_queue)
  shovel_waited = seconds_of(periods, :waiting_for_trucks)
  trucks_waited = with_queue + seconds_of(periods, :idle_with_trucks)
  working = alone + shovel_waited + trucks_waited
  is_balanced = (shovel_waited - trucks_waited).abs() * 100 <= working * balance_percent
  Verdict {
    held_up_by: if is_balanced {
      :neither
    } else if shovel_waited > trucks_waited {
      :trucks
    } else {
      :shovels
    },
    loading_seconds: alone + with_queue,
    shovel_waited_seconds: shovel_waited,
    trucks_waited_seconds: trucks_waited,
  }
}

spec fn time_in(periods: [Period], activity: Activity) -> Int {
  periods.sum(it => if it.activity == activity { it.span.end - it.span.start } else { 0 })
}

fn seconds_of(periods: [Period], activity: Activity) -> Int {
  claim result == time_in(periods, activity)

  periods.filter(period => period.activity == activity).sum(period => period.span.seconds())
}
