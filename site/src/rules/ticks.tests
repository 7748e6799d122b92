import ./samples { volume }

test "a volume is acceptable only if its format, its language and its branch are all ticked" {
  ticks = Ticks { formats: [:paperback], languages: [:english], branches: [:central] }
  expect ticks.accepts(volume("1", "a"))
  expect not ticks.accepts(volume("1", "a", format: :hardback))
  expect not ticks.accepts(volume("1", "a", language: :polish))
  expect not ticks.accepts(volume("1", "a", branch: :orchard))
  expect not Ticks { ..ticks, branches: [] }.accepts(volume("1", "a"))
}

test "ticking what's missing makes a volume acceptable" (start: Ticks, offered: Volume) {
  var ticks = copy start
  expect ticks.missing_for(offered).is_empty() == ticks.accepts(offered)
  for tick in start.missing_for(offered) { ticks.set(tick, true) }
  expect ticks.accepts(offered) and Ticks.everything().accepts(offered)
}
