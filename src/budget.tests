import tasks

// Offers a warm-up and 100 rounds, as extra/timing does, and counts the rounds after the warm-up.
fn rounds_run(time: Duration, warm_up: Duration, round: Duration) -> Int {
  var budget = Budget.new(time), rounds = 0
  budget.run_round(() => { _ = tasks.sleep(warm_up) })
  for _ in 0..100 {
    if budget.is_spent() { break }
    budget.run_round(() => {
      _ = tasks.sleep(round)
      rounds += 1
    })
  }

  rounds
}

test "an approach gets all of its time, and no round after that" {
  expect rounds_run(500ms, 5ms, 5ms) == 100
  expect rounds_run(500ms, 50ms, 50ms) == 10
  expect rounds_run(500ms, 60ms, 60ms) == 9
}

test "the warm-up doesn't use up the time" { expect rounds_run(500ms, 10s, 50ms) == 10 }

test "a slow approach still gets six rounds" { expect rounds_run(500ms, 2s, 2s) == 6 }
