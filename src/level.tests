test "a duplicated hangup releases its call once, and frees nobody else's place" {
  var level = Level.new(2)
  expect level.set_up(1, :admitted) and level.set_up(2, :admitted) and level.is_full()
  expect level.hang_up(1) == :released
  expect level.hang_up(1) == :duplicate
  expect level.load == 1 and level.peak == 2 and level.state(2).is_up()
}

test "a hangup for a rejected call releases nothing" {
  var level = Level.new(1)
  expect level.set_up(1, :admitted)
  expect level.set_up(2, each(Verdict.trunk_full, :account_full, :both_full))
  expect level.hang_up(2) == :rejected
  expect level.load == 1
}

test "a call whose hangup came early is up only for an instant" {
  var level = Level.new(1)
  expect level.hang_up(1) == :early
  expect level.set_up(1, :admitted)
  expect level.load == 0 and level.peak == 1
  expect level.hang_up(1) == :duplicate
}

test "a repeated setup neither counts twice nor brings a call back" {
  var level = Level.new(2)
  expect level.set_up(1, :admitted)
  expect not level.set_up(1, :admitted) and level.load == 1
  expect level.hang_up(1) == :released
  expect not level.set_up(1, :admitted) and level.load == 0
}

test "a cleared call is released once, and its hangups free nobody else's place" {
  var level = Level.new(2)
  expect level.set_up(1, :admitted) and level.set_up(2, :admitted)
  expect level.clear(1) and not level.clear(1)
  expect not level.set_up(1, :admitted)
  expect level.hang_up(1) == :cleared
  expect level.hang_up(1) == :duplicate
  expect level.load == 1 and level.peak == 2 and level.state(1).verdict == :admitted
}

test "a call that has hung up, was rejected or has no setup yet isn't cleared" {
  var level = Level.new(2)
  expect level.set_up(1, :admitted) and level.hang_up(1) == :released
  expect level.set_up(2, :account_full) and level.set_up(3, :admitted)
  call = each(1, 2, 4)
  expect not level.clear(call) and not level.state(call).was_cleared and level.load == 1
}

test "a ceiling of 0 is full from the start" { expect Level.new(0).is_full() }
