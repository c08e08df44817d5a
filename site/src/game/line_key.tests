test "a key tells a bypass from the line beside it, and follows it when it's renumbered" {
  var lines = map.lines + [map.bypass(:raven_pass, :ensom), map.bypass(:highfell, :raven_pass)]
  last = lines.size - 1
  (permanent, bypass) = (LineKey.of(0, lines), LineKey.of(last, lines))
  expect (permanent.name(), bypass.name()) == ("Highfell–Raven Pass", "Highfell–Raven Pass bypass")
  expect bypass == LineKey.of_bypass(:highfell, :raven_pass) and bypass.number_in(lines) == last

  _ = lines.remove(last - 1)
  expect bypass.number_in(lines) == last - 1
  _ = lines.remove(last - 1)
  expect bypass.number_in(lines) is none and permanent.number_in(lines) == 0
}
