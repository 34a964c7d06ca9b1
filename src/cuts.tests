test "the search finds what trying every second does" {
  (step, stride, now) = (each(1..=6), each(1..=7), 30)
  for first in -8..8 {
    for ends_from in [-9, 0, 13, 27, 31] {
      cuts = Cuts { step, first, ends_from }
      for earliest in -10..=now + 1 {
        var wanted = earliest
        for second in earliest..now by stride {
          if not cuts.has(second) { wanted = second + stride }
        }

        expect cuts.first_unbroken(earliest, stride, now) == wanted
      }
    }
  }
}
