test "a duplicated hangup releases its call once, and frees nobody else's place" {
  var level = Level.new(2)
  expect level.set_up(1, :admitted) and level.set_up(2, :admitted) and level.is_full()
  expect level.hang_up(1) == :released
  expect level.hang_up(1) == :duplicate
  expect level.load == 1 and level.peak == 2 and level.state(2).is_up()
}

test "a hangup for a rejected call releases nothing" {
  var level = Level.new(1)
  expect level.set_up(1, :admitted)
  expect level.set_up(2, each(Verdict.trunk_full, :account_full, :both_full))
  expect level.hang_up(2) == :rejected
  expect level.load == 1
}

test "a call whose hangup came early is up only for an instant" {
  var level = Level.new(1)
  expect level.hang_up(1) == :early
  expect level.set_up(1, :admitted)
  expect level.load == 0 and level.peak == 1
  expect level.hang_up(1) == :duplicate
}

test "a repeated setup neither counts twice nor brings a call back" {
  var level = Level.new(2)
  expect level.set_up(1, :admitted)
  expect not level.set_up(1, :admitted) and level.load == 1
  expect level.hang_up(1) == :released
  expect not level.set_up(1, :admitted) and level.load == 0
}

test "a ceiling of 0 is full from the start" { expect Level.new(0).is_full() }
