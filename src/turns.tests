import sim

with Turns = new()

// Sends that many lines ahead, and returns the lanes in which the client had to queue.
fn lanes_for(edit pace: Pace, lines: Int, bytes_ahead: Int = 3999) -> List<Lane> {
  earlier_calls = Turns.handle.calls.size
  for _ in 0..lines {
    pace.wait_for_turn(bytes_ahead, () => {})
  }

  var lanes = Turns.handle.calls[earlier_calls..].map(call => call.args.lane)
  lanes.dedup()
  lanes
}

test "a client queues with the flooders after 1,000 lines, until it slows down" {
  sim.set_max_delay(0ms)
  var pace = Pace()
  expect lanes_for(edit pace, 24) == []
  expect lanes_for(edit pace, 1000) == [:burst]
  expect lanes_for(edit pace, 1) == [:flood]
  _ = tasks.sleep(249ms)
  expect lanes_for(edit pace, 25) == [:flood]
  _ = tasks.sleep(250ms)
  expect lanes_for(edit pace, 1000) == [:burst]
}

test "a client that's 4,000 bytes ahead queues with the flooders at once" {
  var pace = Pace()
  _ = tasks.sleep(each(0s, 1h))
  expect lanes_for(edit pace, 1, bytes_ahead: 4000) == []
  expect lanes_for(edit pace, 100) == [:flood]
}

test "a client that sends a line ahead in every frame never counts as flooding" {
  var pace = Pace()
  for _ in 0..2000 {
    expect not lanes_for(edit pace, 1).has(:flood)
    _ = tasks.sleep(33ms)
  }
}
