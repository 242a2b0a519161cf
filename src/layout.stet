// How timers and the tree's indexes are stored. Both approaches mostly wait for memory, so a run
// takes half the bytes whenever its numbers fit in them.
import sorted/numbers
import ./timer { Timer }

pub trait Layout: Plain {
  type Packed: Plain
  type Index: Plain
  const timer_bytes: Size  // the size of a Packed

  // The latest deadline and the largest slack that it can hold.
  spec max_deadline(self) -> Int
  spec max_slack(self) -> Int

  pack(self, timer: Timer) -> Self.Packed uses nothing
    proved require timer.deadline <= @max_deadline() and timer.slack <= @max_slack()
    claim @unpack(result) == timer
    claim never panics

  unpack(self, packed: Self.Packed) -> Timer uses nothing
    claim result.deadline <= @max_deadline() and result.slack <= @max_slack()
    claim never panics

  // A timer whose window ends no sooner than any other starts.
  padding() -> Self.Packed uses nothing

  sort_by_deadline(self, edit timers: [Self.Packed]) uses nothing
    claim is_permutation(timers, old timers)
    claim every j in 0..timers.size {
      every i in 0..j { @unpack(timers[i]).deadline <= @unpack(timers[j]).deadline }
    }

  // These store a number up to `max_index`, and read it back.
  const max_index: Size
  pack_index(position: Size) -> Self.Index uses nothing
  unpack_index(index: Self.Index) -> Size uses nothing
}

pub spec fn holds<L: Layout>(layout: L, timer: Timer) -> Bool {
  timer.deadline <= layout.max_deadline() and timer.slack <= layout.max_slack()
}

pub spec fn unpacked<L: Layout>(layout: L, timers: [L.Packed]) -> [Timer] {
  claim result.size == timers.size
  claim every i in 0..timers.size { result[i] == layout.unpack(timers[i]) }

  timers.map(timer => layout.unpack(timer))
}

// Holds any timers.
pub data Wide {}

pub Wide is Layout {
  timer_bytes = 16
  spec fn max_deadline(self) -> Int { u64.max_value() }
  spec fn max_slack(self) -> Int { u64.max_value() }
  inline fn pack(self, timer: Timer) -> Timer { timer }
  inline fn unpack(self, packed: Timer) -> Timer { packed }
  inline fn padding() -> Timer { Timer { deadline: u64.max_value(), slack: 0 } }
  fn sort_by_deadline(self, edit timers: [Timer]) { timers.sort_by(timer => timer.deadline) }
  max_index = Size.max_items()
  inline fn pack_index(position: Size) -> Size { position }
  inline fn unpack_index(index: Size) -> Size { index }
}

type SlackBits = Int where 0 <= it < 64

// A timer is one word, with its slack in the low bits and its deadline above them.
pub type Narrow { slack_bits: SlackBits }

// Returns none unless it can hold this many timers, with deadlines and slacks up to these.
pub fn Narrow.fitting(timers: Size, max_deadline: u64, max_slack: u64) -> Narrow? {
  claim if result is some(narrow) {
    timers <= Narrow.max_index
      and max_deadline <= narrow.max_deadline()
      and max_slack <= narrow.max_slack()
  }

  slack_bits = try SlackBits.of(max_slack.bit_width())
  if timers > Narrow.max_index or max_deadline.bit_width() + slack_bits > 64 { return none }
  Narrow { slack_bits }
}

pub Narrow is Layout {
  timer_bytes = 8

  spec fn max_deadline(self) -> Int { u64.max_value() >> @slack_bits }
  spec fn max_slack(self) -> Int { (u64(1) << @slack_bits) - 1 }

  inline fn pack(self, timer: Timer) -> u64 {
    if timer.slack >> @slack_bits != 0 { panic("the layout fits every slack") }
    (timer.deadline << @slack_bits) | timer.slack
  }

  inline fn unpack(self, packed: u64) -> Timer {
    Timer { deadline: packed >> @slack_bits, slack: packed & ((u64(1) << @slack_bits) - 1) }
  }

  inline fn padding() -> u64 { u64.max_value() }
  fn sort_by_deadline(self, edit timers: [u64]) { numbers.sort_u64s(edit timers) }
  max_index = Int(u32.max_value())
  inline fn pack_index(position: Size) -> u32 { u32(position) }
  inline fn unpack_index(index: u32) -> Size { index }
}
