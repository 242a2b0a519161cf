// What a replay has done after each event.
part of replay

spec fn Group.window(self) -> Span { Span { start: @start, end: @end } }

// Each group has a count of the policy's timers for it, and the policy's window until it has none.
spec fn are_counted(groups: [Group], policy: Policy) -> Bool {
  groups.size == policy.windows.size and every g in 0..groups.size {
    groups[g].start <= groups[g].end
      and groups[g].members == policy.memberships.count_of(some(g))
      and policy.windows[g] == if groups[g].members == 0 { no_times() } else { groups[g].window() }
  }
}

// Each timer's window has its group's inside it, and the timer has left the group just if one of
// the cancels came by the group's end.
spec fn are_placed(
  timers: [Timer],
  cancels: [Cancel],
  timer_groups: [u64],
  groups: [Group],
  memberships: [Int?],
) -> Bool {
  memberships.size == timer_groups.size <= timers.size and every i in 0..timer_groups.size {
    g = Int(timer_groups[i])
    g < groups.size
      and timers[i].window().contains(groups[g].window())
      and memberships[i] == if is_canceled_by(cancels, i, groups[g].end) { none } else { some(g) }
  }
}

// The timers and the cancels so far are the start of the trace, and the groups are the policy's.
spec fn Replay.is_valid(self, timers: [Timer], cancels: [Cancel]) -> Bool {
  opaque

  claim if result { @tree.is_valid() and @done <= cancels.size }

  count = @timer_groups.size
  if count > timers.size or @done > cancels.size { return false }

  policy = policy_after(timers, cancels, count, @done)
  @tree.is_valid()
    and @tree.windows == policy.windows
    and @groups.size <= count
    and (every k in 0..@done { cancels[k].timers_before <= count })
    and (every k in @done..cancels.size { cancels[k].timers_before >= count })
    and (every g in 0..@groups.size { @groups[g].start <= @tree.layout.max_deadline() })
    and are_counted(@groups, policy)
    and are_placed(timers, cancels[..@done], @timer_groups, @groups, policy.memberships)
}

// The next event isn't a cancel.
spec fn Replay.has_caught_up(self, cancels: [Cancel]) -> Bool {
  every k in @done..cancels.size { cancels[k].timers_before > @timer_groups.size }
}

proof fn ends_follow_policy(
  timers: [Timer],
  cancels: [Cancel],
  timer_groups: [u64],
  groups: [Group],
  due: [u64],
) {
  spec policy = policy_after(timers, cancels, timers.size, cancels.size)

  require are_counted(groups, policy),
    are_placed(timers, cancels, timer_groups, groups, policy.memberships)
  require due.size == timer_groups.size == timers.size
  require every i in 0..due.size { due[i] == groups[Int(timer_groups[i])].end }

  claim every i in 0..due.size { is_in_window(timers[i], due[i]) }
  claim follows_policy(timers, cancels, outcomes(cancels, due))
}

proof fn one_fewer(memberships: [Int?], timer: Int, group: Int) {
  spec rest = memberships.with_item_at(timer, none)

  require 0 <= timer < memberships.size, memberships[timer] == some(group)

  claim rest.count_of(some(group)) == memberships.count_of(some(group)) - 1
  claim rest.has(some(group)) == (rest.count_of(some(group)) > 0)
}
