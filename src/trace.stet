// The timers that an event loop set and canceled, in the order that it did so.
import ./layout { Narrow, holds }
import ./span { Span }
import ./timer { Timer }

// A set as the trace gave it.
pub data SetEvent { at: u64, timer: Timer }

pub spec fn SetEvent.is_late(self) -> Bool { @timer.deadline < @at }

// It could only fire before it's set, or beyond its slack.
pub spec fn SetEvent.is_missed(self) -> Bool { @timer.deadline + @timer.slack < @at }

// The timer's own window, less any of it that's before the timer was set.
pub spec fn SetEvent.window(self) -> Span {
  Span {
    start: if @is_late() { @at } else { @timer.deadline },
    end: @timer.deadline + @timer.slack,
  }
}

// Timers are numbered in the order that they were set, and `timers_before` of them came before
// this. A missed set has no timer.
pub data Cancel { timer: Size, at: u64, timers_before: Size }

// The cancels are in order. Each is for its own timer, which has been set by then, and no timer
// that's set after it is due before it.
pub spec fn are_cancels_for(cancels: [Cancel], timers: [Timer]) -> Bool {
  (every cancel in cancels {
    cancel.timer < cancel.timers_before <= timers.size
      and every later in cancel.timers_before..timers.size { cancel.at <= timers[later].deadline }
  })
    and every j in 0..cancels.size {
      every i in 0..j {
        cancels[i].timers_before <= cancels[j].timers_before
          and cancels[i].timer != cancels[j].timer
      }
    }
}

// Whether a cancel stops this timer from firing at `time`. One at that very time comes first.
pub spec fn is_canceled_by(cancels: [Cancel], timer: Int, time: Int) -> Bool {
  any cancel in cancels { cancel.timer == timer and cancel.at <= time }
}

pub type Trace {
  pub readonly sets: ProofOnly<List<SetEvent>> = proof_only([]),
  missed_sets: Map<Size, Timer> = Map(),  // by position among the sets

  // The sets that aren't missed, each of which has a timer.
  pub readonly requests: ProofOnly<List<SetEvent>> = proof_only([]),

  // These are what's scheduled, so a late timer's deadline here is the time that it was set.
  pub readonly timers: List<Timer> = [],
  late_timers: Map<Size, Timer> = Map(),  // as they were given, by number
  pub readonly cancels: List<Cancel> = [],
  pub readonly now: u64 = 0,  // the time of the latest event
  has_cancel: List<Bool> = [],
  pub readonly unmatched_cancels: Size = 0,

  // The sets' names, end to end, since there may be millions.
  names: List<u8> = [],
  name_ends: List<Size> = [],
}
  claim @requests == @sets.filter(set => not set.is_missed())
  claim every i: Size {
    @missed_sets.get(i)
      == if i < @sets.size and @sets[i].is_missed() { some(@sets[i].timer) } else { none }
  }
  claim @missed_sets.size == @sets.count(set => set.is_missed()) and @name_ends.size == @sets.size
  claim @requests.size == @timers.size
    and every i in 0..@timers.size { @timers[i].window() == @requests[i].window() }
  claim every i: Size {
    @late_timers.get(i)
      == if i < @requests.size and @requests[i].is_late() { some(@requests[i].timer) } else { none }
  }
  claim @late_timers.size == @requests.count(request => request.is_late())
  claim are_cancels_for(@cancels, @timers) and @has_cancel.size == @timers.size
  claim every cancel in @cancels { cancel.at <= @now and @has_cancel[cancel.timer] }
  claim every i in 0..@timers.size {
    if @has_cancel[i] { is_canceled_by(@cancels, i, @now) }
  }

pub fn Trace.new() -> Trace { Trace {} }

// Moves on to the time of the next event.
pub fn Trace.advance(edit self, at: u64) {
  require at >= @now
  claim @now == at and @timers == old @timers and @cancels == old @cancels
  claim @sets == old @sets and @requests == old @requests

  @now = at
}

// Whether this timer's whole window has gone by.
pub fn Trace.would_miss(self, timer: Timer) -> Bool { timer.latest() < @now }

// A late timer is already due, so its window opens now. It still ends where it would have.
pub fn Trace.set(edit self, name: [u8], timer: Timer) {
  spec request = SetEvent { at: old @now, timer }

  claim @sets == old @sets + [request] and @cancels == old @cancels
  claim if timer.deadline >= @now { @timers == old @timers + [timer] }
  claim if request.is_missed() {
    @timers == old @timers
  } else {
    @requests == old @requests + [request]
  }

  (position, is_missed) = (@set_count(), @would_miss(timer))
  @sets = proof_only(@sets + [request])
  @names.extend(name)
  @name_ends.push(@names.size)
  if is_missed {
    @missed_sets[position] = timer
    return
  }

  @requests = proof_only(@requests + [request])
  if timer.deadline < @now { @late_timers[@timers.size] = timer }
  opens = max(timer.deadline, @now)
  @timers.push(Timer { deadline: opens, slack: timer.latest() - opens })
  @has_cancel.push(false)
}

// Only a timer's first cancel is kept. If that one is too late, so are the rest.
pub fn Trace.cancel(edit self, timer: Size) {
  claim is_canceled_by(@cancels, timer, @now)
  claim @timers == old @timers and (old @cancels).is_prefix_of(@cancels)
  claim @sets == old @sets and @requests == old @requests
  claim every cancel in @cancels[old @cancels.size..] {
    cancel.timer == timer and cancel.at == @now
  }

  if @has_cancel[timer] { return }
  @has_cancel[timer] = true
  @cancels.push(Cancel { timer, at: @now, timers_before: @timers.size })
}

// Counts a cancel of a name that no earlier line set.
pub fn Trace.add_unmatched_cancel(edit self) {
  claim @sets == old @sets and @timers == old @timers and @cancels == old @cancels

  @unmatched_cancels += 1
}

// Each timer fires when it's due, unless it's canceled by then.
pub spec fn outcomes(cancels: [Cancel], due: [u64]) -> [u64?] {
  claim result.size == due.size and every i in 0..due.size {
    result[i] == if is_canceled_by(cancels, i, due[i]) { none } else { some(due[i]) }
  }

  range_list(0, due.size)
    .map(i => if is_canceled_by(cancels, i, due[i]) { none } else { some(due[i]) })
}

// Takes the time that each timer is due, and leaves none for those that are canceled by then.
pub fn Trace.fire_times(self, due: [u64]) -> List<u64?> {
  require due.size == @timers.size
  claim result == outcomes(@cancels, due)

  var times = due.map(time => some(time))
  for cancel in @cancels {
    if cancel.at <= due[cancel.timer] { times[cancel.timer] = none }
  }

  times
}

pub fn Trace.narrow_layout(self) -> Narrow? {
  claim if result is some(narrow) {
    @timers.size <= Narrow.max_index and every timer in @timers { holds(narrow, timer) }
  }

  var max_deadline: u64 = 0, max_slack: u64 = 0
  for at, timer in @timers {
    invariant every i in 0..at {
      @timers[i].deadline <= max_deadline and @timers[i].slack <= max_slack
    }

    max_deadline = max(max_deadline, timer.deadline)
    max_slack = max(max_slack, timer.slack)
  }

  Narrow.fitting(@timers.size, max_deadline, max_slack)
}

// The timer's deadline and slack as the trace gave them.
pub fn Trace.as_given(self, timer: Size) -> Timer {
  require timer < @timers.size
  claim result == @requests[timer].timer

  @late_timers.get(timer) else @timers[timer]
}

pub fn Trace.set_count(self) -> Size {
  claim result == @sets.size

  @name_ends.size
}

pub fn Trace.late_count(self) -> Size {
  claim result == @sets.count(set => set.is_late())

  @late_timers.size + @missed_sets.size
}

pub fn Trace.missed_count(self) -> Size {
  claim result == @sets.count(set => set.is_missed())

  @missed_sets.size
}

// The deadline and slack that a set was given, if it's missed.
pub fn Trace.missed_set(self, set: Size) -> Timer? {
  require set < @set_count()
  claim result == if @sets[set].is_missed() { some(@sets[set].timer) } else { none }

  @missed_sets.get(set)
}

pub fn Trace.name(self, set: Size) -> [u8] {
  start = if set == 0 { 0 } else { @name_ends[set - 1] }
  @names[start..@name_ends[set]]
}
