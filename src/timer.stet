// A timer may fire at any time in its window, from its soft deadline to that plus its slack.
// Times are in nanoseconds.
import ./span { Span }

pub data Timer { deadline: u64, slack: u64 } where slack <= u64.max_value() - deadline

// The last time in the timer's window.
pub fn Timer.latest(self) -> u64 { @deadline + @slack }

pub spec fn Timer.window(self) -> Span { Span { start: @deadline, end: @deadline + @slack } }

pub spec fn are_in_order(timers: [Timer]) -> Bool {
  every j in 0..timers.size {
    every i in 0..j { timers[i].deadline <= timers[j].deadline }
  }
}

// The rule that every fire time has to meet. It's written out so as not to rely on `latest`.
pub spec fn is_in_window(timer: Timer, time: u64) -> Bool {
  timer.deadline <= time <= timer.deadline + timer.slack
}
