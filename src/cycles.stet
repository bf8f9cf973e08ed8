// A cycle runs from the end of one dump to the end of the next.
import json { Json }
import ./loads { Load }
import ./phases { Phase, Stretch }
import ./spans { Second, Span }

pub data PhaseSeconds is Json {
  returning: Size = 0,
  queuing: Size = 0,
  loading: Size = 0,
  hauling: Size = 0,
  dumping: Size = 0,
  stopped: Size = 0,
  unobserved: Size = 0,
}

pub spec fn PhaseSeconds.total(self) -> Int {
  @returning + @queuing + @loading + @hauling + @dumping + @stopped + @unobserved
}

fn PhaseSeconds.add(edit self, phase: Phase, seconds: Size) {
  claim @total() == (old self).total() + seconds

  match phase {
    :returning => @returning += seconds
    :queuing => @queuing += seconds
    :loading => @loading += seconds
    :hauling => @hauling += seconds
    :dumping => @dumping += seconds
    :stopped => @stopped += seconds
    :unobserved => @unobserved += seconds
  }
}

pub type Cycle {
  pub readonly span: Span,
  pub readonly phases: PhaseSeconds,
  pub readonly load: Load,
}
  claim @phases.total() == @span.end - @span.start

// `since` is when the truck was first heard. A load that's still aboard has no cycle yet.
pub fn cut(since: Second, loads: [Load], timeline: [Stretch]) -> List<Cycle> {
  claim result.map(cycle => cycle.load) == loads.filter(load => load.fate is not :aboard)
  claim every i, cycle in result {
    cycle.span.start == (if i == 0 { since } else { result[i - 1].span.end })
      and cycle.span.end == cycle.load.carried.end
  }

  var cycles = List<Cycle>(), start = since
  for load in loads {
    if load.fate is :aboard { continue }
    span = Span { start, end: load.carried.end }
    cycles.push(Cycle { span, phases: add_up(timeline, span), load })
    start = span.end
  }

  cycles
}

// Time that no stretch covers is unobserved.
fn add_up(timeline: [Stretch], span: Span) -> PhaseSeconds {
  require span.start <= span.end
  claim result.total() == span.end - span.start

  var seconds = PhaseSeconds {}, reached = span.start
  for stretch in timeline[timeline.partition_point(it => it.span.end <= span.start)..] {
    // Every second before `reached` has been given to one phase.
    invariant seconds.total() == reached - span.start and reached <= span.end

    if stretch.span.start >= span.end { break }
    (start, end) = (max(stretch.span.start, span.start), min(stretch.span.end, span.end))
    seconds.add(:unobserved, start - reached)
    seconds.add(stretch.phase, end - start)
    reached = end
  }

  seconds.add(:unobserved, span.end - reached)
  seconds
}
