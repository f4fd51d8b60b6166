import ./clock { at }

test "each mix uses what its ten bikes add up to, six times an hour" {
  expect Part.all.map(part => Mix.commuter.hourly_use(part)) == [126, 18, 24, 42, 6]
  expect Part.all.map(part => Mix.balanced.hourly_use(part)) == [132, 36, 48, 24, 12]
  expect Part.all.map(part => Mix.electric.hourly_use(part)) == [126, 54, 60, 6, 6]
  expect Part.all.map(part => Mix.fleet.hourly_use(part)) == [150, 48, 78, 12, 30]
}

test "the mix changes on the hour, and holds before and after the shift" {
  var plan = Plan.steady(:commuter)
  plan.hours[1] = :fleet
  plan.hours[7] = :electric
  expect plan.mix_at(at(3, 0)) == :commuter
  expect plan.mix_at(at(6, 59)) == :commuter
  expect plan.mix_at(at(7, 0)) == :fleet
  expect plan.mix_at(at(15, 30)) == :electric
  expect plan.mixes_between(at(6, 30), at(7, 30)) == [:commuter, :fleet]
}
