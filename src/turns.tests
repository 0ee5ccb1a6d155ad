with Turns = new()

const desk = Addr.v4(1)
const other_desk = Addr.v4(2)

// Returns how long it took to get a turn and work for `length`.
fn timed_turn(address: Addr, length: Duration) -> Duration? {
  start = Clock.monotonic()
  in_turn<Duration>(address, () => {
    _ = tasks.sleep(length)
    Clock.monotonic() - start
  })
}

test "an address's requests run two at a time, and don't hold up another's" {
  times = tasks.map([desk, desk, desk, desk, desk, other_desk], address => timed_turn(address, 1s))
  expect times == [1s, 1s, 2s, 2s, 3s, 1s]
}

test "a request is turned away if too many are in line, and the line then empties" {
  for _ in 0..2 {
    times = tasks.map_index(105, _ => timed_turn(desk, 1ms))
    expect times.count(time => time is none) == 5
    expect Turns.by_address.is_empty()
  }
}

test "a request is turned away if it has waited too long" {
  expect tasks.map_index(3, _ => timed_turn(desk, 6s)) == [6s, 6s, none]
  expect Turns.by_address.is_empty()
}
