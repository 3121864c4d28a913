import ./fixtures { tasting }

fn stretched(mouthful: Tasting) -> List<SensationIndex> {
  List.filled_by(moment_count, moment => mouthful.sensation_at(moment))
}

fn held(sensation: SensationIndex, moments: Size) -> List<SensationIndex> {
  List.filled(moments, sensation)
}

test "a quick chewer and a slow, late one line up" {
  expected = held(2, 25) + held(0, 50) + held(2, 25)
  expect stretched(tasting([(0, 2), (1_000, 0), (3_000, 2)], 4_000)) == expected
  expect stretched(tasting([(5_000, 2), (20_000, 0), (50_000, 2)], 65_000)) == expected
}

test "a press counts from the first moment whose middle it reaches" {
  expect stretched(tasting([(0, 0), (105, 1)], 1_000)) == held(0, 10) + held(1, 90)
  expect stretched(tasting([(0, 0), (106, 1)], 1_000)) == held(0, 11) + held(1, 89)
}

test "of two presses at the same time, the second counts" {
  expect stretched(tasting([(7, 0), (7, 1), (57, 2), (57, 3)], 107)) == held(1, 50) + held(3, 50)
}

test "the shortest and longest mouthfuls stretch, and a press at the stop counts for nothing" {
  stop: Elapsed = each(1, 3_600_000)
  expect stretched(tasting([(0, 4), (stop, 5)], stop)) == held(4, 100)
}

test "time can't run backward, and a mouthful has to last" {
  expect tasting([(10, 0), (9, 1)], 20) fails :out_of_order
  expect tasting([(10, 0), (30, 1)], 20) fails :out_of_order
  expect tasting([], 20) fails :empty_tasting
  expect tasting([(20, 0), (20, 1)], 20) fails :empty_tasting
}

test "a mouthful can have 1,000 presses, but no more" {
  press: (Elapsed, SensationIndex) = (0, 0)
  expect tasting(List.filled(1_000, press), 1).presses.size == 1_000
  expect tasting(List.filled(1_001, press), 1) fails :too_many
}
