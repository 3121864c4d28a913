test "spans are as long as they can be, and may overlap or reach either end" {
  found = find((moment, sensation) => match sensation {
    0 => 10 <= moment < 20 or moment == 21 or moment == 99
    19 => true
    else => false
  })

  expect found.map(span => (span.start, span.end, span.sensation))
    == [(0, 100, 19), (10, 20, 0), (21, 22, 0), (99, 100, 0)]
}

expect find((_, _) => false).is_empty()
