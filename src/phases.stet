// What a truck was doing at each moment, as far as its own readings tell.
import ./loads { Load }
import ./mine { Capacity, Plan }
import ./spans { Second, Span }
import ./stints { Stint, is_full_at, outlasts_burst, span_of }

// For how many seconds a truck that falls silent near a shovel may still be loading there.
const max_silent_stay = 600

// A brief weight is put to a vote of up to this many stints on each side of it.
const max_voting_stints = 6

pub type Phase = returning | queuing | loading | hauling | dumping | stopped | unobserved

// `site` is the shovel or dump that the truck is using, or may be waiting for.
pub data Stretch { span: Span, phase: Phase, site: Text? = none }

// Returns stretches in order, which leave out most of a silence. None of them is queuing, since
// that depends on the other trucks.
pub fn timeline(stints: [Stint], loads: [Load], capacity: Capacity, plan: Plan) -> List<Stretch> {
  var stretches = List<Stretch>()
  for index, stint in stints {
    var rest = span_of(stints, index)
    has_room = stands_with_room(stints, index, capacity, plan)
    while rest.start < rest.end {
      stretch = match load_aboard(loads, rest.start) {
        some(load) => first_with_load(rest, stint, load, has_room, plan)
        none => between_sites(rest, stint, :empty, plan)
      }

      rest.start = stretch.span.end
      extend(edit stretches, stretch)
    }

    if silence_near_shovel(stints, index, plan) is some(silence) { stretches.push(silence) }
  }

  stretches
}

// Whether the truck is standing at a shovel, and isn't full. If it's only briefly on this side of
// full, the readings around decide.
fn stands_with_room(stints: [Stint], index: Int, capacity: Capacity, plan: Plan) -> Bool {
  stint = stints[index]
  if not stint.stands_at_shovel(plan) { return false }
  voters = voters_on(stints, index)
  for run in voters.chunks_by(it => is_full_at(it.payload, capacity)) {
    if run.has(stint) and is_steady(run) { return not is_full_at(stint.payload, capacity) }
  }

  full = voters.sum(it => if is_full_at(it.payload, capacity) { it.reading_count } else { 0 })
  full * 2 <= voters.sum(it => it.reading_count)
}

// The stint at `index`, and the rest of the same stop as far as a steady one on each side.
fn voters_on(stints: [Stint], index: Int) -> [Stint] {
  var first = index, last = index
  for _ in 0..max_voting_stints {
    if not is_steady(stints[first..=first]) and is_heard_staying(stints, first - 1) { first -= 1 }
    if not is_steady(stints[last..=last]) and is_heard_staying(stints, last) { last += 1 }
  }

  stints[first..=last]
}

fn is_steady(run: [Stint]) -> Bool {
  outlasts_burst(run.sum(it => it.reading_count), run[run.size - 1].last - run[0].first)
}

// A vote is on how full the truck is at one shovel, at one time. So a silence or another zone ends
// it, though neither need end the stop that `laden_trips.stop_around` finds.
fn is_heard_staying(stints: [Stint], index: Int) -> Bool {
  (some(stint), some(next)) = (stints.get(index), stints.get(index + 1)) else return false
  stint.is_stopped
    and next.is_stopped
    and stint.zone == next.zone
    and not stint.is_silent_until(next)
}

fn silence_near_shovel(stints: [Stint], index: Int, plan: Plan) -> Stretch? {
  site = plan.site_near(stints[index].zone)
  start = span_of(stints, index).end
  var span = Span { start, end: start + max_silent_stay }
  if stints.get(index + 1) is some(next) { span = span.until(next.first) }
  if span.seconds() > 0 and plan.is_shovel(site) {
    Stretch { span, phase: :unobserved, site }
  } else {
    none
  }
}

fn load_aboard(loads: [Load], at: Second) -> read Load? {
  load = try loads.get(loads.partition_point(it => it.carried.end <= at))
  if load.carried.has(at) { load } else { none }
}

// The stretch that `span` begins with, which may be all of it.
fn first_with_load(span: Span, stint: Stint, load: Load, has_room: Bool, plan: Plan) -> Stretch {
  if load.dumping is some(dumping) and dumping.has(span.start) {
    if has_room {  // Its shovel mustn't seem to have no truck.
      return between_sites(span.until(dumping.end), stint, :part_loaded, plan)
    }

    return Stretch { span: span.until(dumping.end), phase: :dumping, site: load.dump() }
  }

  undumped = span.until(load.dumping?.start else load.carried.end)
  loading = load.loadings.get(load.loadings.partition_point(it => it.span.end <= span.start))
    else return between_sites(undumped, stint, if has_room { :part_loaded } else { :full }, plan)
  if loading.span.has(span.start) {
    return Stretch { span: undumped.until(loading.span.end), phase: :loading, site: loading.shovel }
  }

  between_sites(undumped, stint, :part_loaded, plan)
}

// A truck is part loaded if it has more buckets to come.
type Fill = empty | part_loaded | full

fn between_sites(span: Span, stint: Stint, fill: Fill, plan: Plan) -> Stretch {
  if not stint.is_stopped {
    return Stretch { span, phase: if fill is :empty { :returning } else { :hauling } }
  }

  // A full truck isn't waiting for a shovel, nor an empty one for a dump.
  near = plan.site_near(stint.zone)
  is_needed = if fill is :full { plan.is_dump(near) } else { plan.is_shovel(near) }
  Stretch { span, phase: :stopped, site: if is_needed { near } else { none } }
}

fn extend(edit stretches: List<Stretch>, take next: Stretch) {
  if edit stretches.last() is some(last) {
    if last.span.end == next.span.start and last.phase == next.phase and last.site == next.site {
      last.span.end = next.span.end
      return
    }
  }

  stretches.push(next)
}
