// The timers that an event loop set and canceled, in the order that it did so.
import ./layout { Narrow, holds }
import ./span { Span }
import ./timer { Timer }

// A set as the trace gave it.
pub data SetEvent { at: u64, timer: Timer }

pub spec fn SetEvent.is_late(self) -> Bool { @timer.deadline < @at }

// It could only fire before it's set, or beyond its slack.
pub spec fn SetEvent.is_missed(self) -> Bool { @timer.deadline + @timer.slack < @at }

// The timer's own window, less any of it that's before the timer was set.
pub spec fn SetEvent.window(self) -> Span {
  Span {
    start: if @is_late() { @at } else { @timer.deadline },
    end: @timer.deadline + @timer.slack,
  }
}

// The sets that get a timer, in order.
pub spec fn not_missed(sets: [SetEvent]) -> [SetEvent] { sets.filter(set => not set.is_missed()) }

// Timers are numbered in the order that they were set, and `timers_before` of them came before
// this. A missed set has no timer.
pub data Cancel { timer: Size, at: u64, timers_before: Size }

// The cancels are in order. Each is for its own timer, which has been set by then, and no timer
// that's set after it is due before it.
pub spec fn are_cancels_for(cancels: [Cancel], timers: [Timer]) -> Bool {
  (every cancel in cancels {
    cancel.timer < cancel.timers_before <= timers.size
      and every later in cancel.timers_before..timers.size { cancel.at <= timers[later].deadline }
  })
    and every j in 0..cancels.size {
      every i in 0..j {
        cancels[i].timers_before <= cancels[j].timers_before
          and cancels[i].timer != cancels[j].timer
      }
    }
}

// Whether a cancel stops this timer from firing at `time`. One at that very time comes first.
pub spec fn is_canceled_by(cancels: [Cancel], timer: Int, time: Int) -> Bool {
  any cancel in cancels { cancel.timer == timer and cancel.at <= time }
}

// What a trace keeps of every set. There may be millions, so the rest is only kept if it's late.
data Entry { name_end: Size, timer_number: Size? }

// A set is known by its position among the sets. Each that isn't missed gets a timer, and the
// approaches only see those, so a timer has a number of its own, which `timer_number` gives.
pub type Trace {
  pub readonly sets: ProofOnly<List<SetEvent>> = proof_only([]),
  entries: List<Entry> = [],
  names: List<u8> = [],                 // end to end
  late_sets: Map<Size, Timer> = Map(),  // as they were given, missed or not

  // These are what's scheduled, so a late timer's deadline here is the time that it was set.
  pub readonly timers: List<Timer> = [],
  has_cancel: List<Bool> = [],
  pub readonly cancels: List<Cancel> = [],

  pub readonly unmatched_cancels: Size = 0,
  pub readonly now: u64 = 0,  // the time of the latest event
}
  claim @timers.size == not_missed(@sets).size
    and every i in 0..@timers.size { @timers[i].window() == not_missed(@sets)[i].window() }
  claim @entries.size == @sets.size and every i in 0..@sets.size {
    match @entries[i].timer_number {
      some(number) => not @sets[i].is_missed()
        and number == not_missed(@sets[..i]).size
        and @timers.get(number)?.window() == @sets[i].window()
      none => @sets[i].is_missed()
    }
  }
  claim every i: Size {
    @late_sets.get(i)
      == if i < @sets.size and @sets[i].is_late() { some(@sets[i].timer) } else { none }
  }
  claim @late_sets.size == @sets.count(set => set.is_late())
  claim are_cancels_for(@cancels, @timers) and @has_cancel.size == @timers.size
  claim every cancel in @cancels { cancel.at <= @now and @has_cancel[cancel.timer] }
  claim every i in 0..@timers.size {
    if @has_cancel[i] { is_canceled_by(@cancels, i, @now) }
  }

pub fn Trace.new() -> Trace { Trace {} }

// Moves on to the time of the next event.
pub fn Trace.advance(edit self, at: u64) {
  require at >= @now
  claim @now == at and @timers == old @timers and @cancels == old @cancels
  claim @sets == old @sets

  @now = at
}

// Returns the number of the set's timer, or none if it's missed. A late timer is already due, so
// its window opens now. It still ends where it would have.
pub fn Trace.set(edit self, name: [u8], timer: Timer) -> Size? {
  spec event = SetEvent { at: old @now, timer }

  claim @sets == old @sets + [event] and @cancels == old @cancels
  claim if timer.deadline >= @now { @timers == old @timers + [timer] }
  claim if event.is_missed() {
    result is none and @timers == old @timers
  } else {
    result == old @timers.size and not_missed(@sets) == not_missed(old @sets) + [event]
  }

  if timer.deadline < @now { @late_sets[@entries.size] = timer }
  timer_number: Size? = if timer.latest() < @now { none } else { @timers.size }
  @sets = proof_only(@sets + [event])
  @names.extend(name)
  @entries.push(Entry { name_end: @names.size, timer_number })
  if timer_number is not none {
    opens = max(timer.deadline, @now)
    @timers.push(Timer { deadline: opens, slack: timer.latest() - opens })
    @has_cancel.push(false)
  }

  timer_number
}

// Only a timer's first cancel is kept. If that one is too late, so are the rest.
pub fn Trace.cancel(edit self, timer: Size) {
  claim is_canceled_by(@cancels, timer, @now)
  claim @timers == old @timers and (old @cancels).is_prefix_of(@cancels)
  claim @sets == old @sets
  claim every cancel in @cancels[old @cancels.size..] {
    cancel.timer == timer and cancel.at == @now
  }

  if @has_cancel[timer] { return }
  @has_cancel[timer] = true
  @cancels.push(Cancel { timer, at: @now, timers_before: @timers.size })
}

// Counts a cancel of a name that no earlier line set.
pub fn Trace.add_unmatched_cancel(edit self) {
  claim @sets == old @sets and @timers == old @timers and @cancels == old @cancels

  @unmatched_cancels += 1
}

// Each timer fires when it's due, unless it's canceled by then.
pub spec fn outcomes(cancels: [Cancel], due: [u64]) -> [u64?] {
  claim result.size == due.size and every i in 0..due.size {
    result[i] == if is_canceled_by(cancels, i, due[i]) { none } else { some(due[i]) }
  }

  range_list(0, due.size)
    .map(i => if is_canceled_by(cancels, i, due[i]) { none } else { some(due[i]) })
}

// Takes the time that each timer is due, and leaves none for those that are canceled by then.
pub fn Trace.fire_times(self, due: [u64]) -> List<u64?> {
  require due.size == @timers.size
  claim result == outcomes(@cancels, due)

  var times = due.map(time => some(time))
  for cancel in @cancels {
    if cancel.at <= due[cancel.timer] { times[cancel.timer] = none }
  }

  times
}

pub fn Trace.narrow_layout(self) -> Narrow? {
  claim if result is some(narrow) {
    @timers.size <= Narrow.max_index and every timer in @timers { holds(narrow, timer) }
  }

  var max_deadline: u64 = 0, max_slack: u64 = 0
  for at, timer in @timers {
    invariant every i in 0..at {
      @timers[i].deadline <= max_deadline and @timers[i].slack <= max_slack
    }

    max_deadline = max(max_deadline, timer.deadline)
    max_slack = max(max_slack, timer.slack)
  }

  Narrow.fitting(@timers.size, max_deadline, max_slack)
}

pub fn Trace.set_count(self) -> Size {
  claim result == @sets.size

  @entries.size
}

pub fn Trace.late_count(self) -> Size {
  claim result == @sets.count(set => set.is_late())

  @late_sets.size
}

pub fn Trace.missed_count(self) -> Size {
  claim result == @sets.count(set => set.is_missed())

  @entries.size - @timers.size
}

pub fn Trace.name(self, set: Size) -> [u8] {
  start = if set == 0 { 0 } else { @entries[set - 1].name_end }
  @names[start..@entries[set].name_end]
}

// The set's deadline and slack as the trace gave them.
pub fn Trace.as_given(self, set: Size) -> Timer {
  require set < @set_count()
  claim result == @sets[set].timer

  @late_sets.get(set) else @timers[@timer_number(set) else panic("a missed set is late")]
}

// Where the set's timer is in `timers`, or none if it's missed.
pub fn Trace.timer_number(self, set: Size) -> Size? {
  require set < @set_count()
  claim (result is none) == @sets[set].is_missed()
  claim if result is some(number) { number == not_missed(@sets[..set]).size }

  @entries[set].timer_number
}
