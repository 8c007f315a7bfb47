import ./sample

test "each glimpse shows what was where he looked" {
  expect sample.clues().sights == [
    :thing(:bucket),
    :figure(:boots(:red)),
    :thing(:bucket),
    :figure(:boots(:green)),
    :figure(:boots(:green)),
    :figure(:boots(:green)),
    :thing(:marrow_table),
    :figure(:habit(:nodding)),
    :figure(:habit(:weeping)),
    :thing(:bandstand),
    :figure(:habit(:weeping)),
    :thing(:bandstand),
    :thing(:hedge),
    :figure(:height(:short)),
    :thing(:hedge),
    :figure(:height(:short)),
    :figure(:height(:tall)),
    :thing(:hedge),
  ]
}

test "the table is bare once the marrow has gone" {
  early = Afternoon { ..sample.afternoon(), theft: Trip { ..sample.afternoon().theft, rock: 6 } }
  expect early.sight(8) == :bare_table
}

test "haze hides parts of the scuffs and the bumps" {
  clues = sample.clues()
  expect clues.scuffs == [:east_west, none, :falling, :north_south, :rising, :east_west]
  expect clues.spins == [:exactly(2), :unnoticed, :unnoticed, :toward(:right), :either_way(3)]
  expect recalled(4, each(:side_only, :size_only)) == :exactly(4)
}
