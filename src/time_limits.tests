test "each setting comes from the trunk, else the account, else the option, even if it's longer" {
  options = Settings { longest: 600, lost: 10 }
  account = Settings { longest: 1200, lost: 60 }
  expect limit(Settings { longest: 3600 }, account, options, true) == 3600
  expect limit(Settings { longest: 3600 }, account, options, false) == 60
  expect limit(Settings { lost: 120 }, account, options, true) == 1200
  expect limit(Settings { lost: 120 }, account, options, false) == 120
  expect limit(Settings {}, Settings {}, options, true) == 600
  expect limit(Settings {}, Settings {}, options, false) == 10
}

test "a call with no hangup has the shorter setting, and lost limits no other call" {
  blank = Settings {}
  expect limit(Settings { lost: 900 }, blank, Settings { longest: 600 }, false) == 600
  expect limit(blank, blank, Settings { longest: 600 }, false) == 600
  expect limit(blank, blank, Settings { lost: 900 }, false) == 900
  expect limit(blank, blank, Settings { lost: 900 }, true) is none
  expect limit(blank, blank, blank, each(false, true)) is none
}
