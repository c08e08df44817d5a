import ./line_numbers { elk_ford_to_birkelund }

const no_flows: List<Int> = List.filled(map.lines.size, 0)

test "a worn line loses a hundredth of its rating every three seconds, down to 55%" {
  (seconds, rating) = each((2, 45), (3, 44), (60, 36), (135, 24), (900, 24))
  var wear = Wear(0)
  for _ in 0..seconds * 10 { _ = wear.tick(no_flows) }
  expect wear.rating(elk_ford_to_birkelund) == rating
}

test "no line has two jobs, or wears out again straight after its repair" (
  seed: u32,
  picks: [u8; 12],
) {
  var wear = Wear(seed)
  for pick in picks {
    mended = copy wear.jobs[Int(pick) % wear.jobs.size].line
    wear.mend(mended)
    for _ in 0..2000 { _ = wear.tick(no_flows) }
    expect wear.jobs.size == 3 == Set.of(wear.jobs.map(job => job.line)).size
    expect not wear.is_worn(mended)
  }
}
