// Joins the moments at which something is true of a sensation into stretches of the mouthful.
import ./terms { max_sensations, moment_count, MomentIndex, SensationIndex }

// `end` is the first moment after the span, so both ends are also percents of the mouthful.
pub data Span { start: MomentIndex, end: Int, sensation: SensationIndex }
  where start < end <= moment_count

pub spec fn Span.covers(self, moment: Int, sensation: Int) -> Bool {
  @start <= moment < @end and @sensation == sensation
}

pub spec fn is_covered(spans: [Span], moment: Int, sensation: Int) -> Bool {
  any span in spans { span.covers(moment, sensation) }
}

// Spans that start together are in the order of their sensations.
pub spec fn Span.is_before(self, other: Span) -> Bool {
  @start < other.start or (@start == other.start and @sensation < other.sensation)
}

// The spans are in order, and there's a gap between any two of one sensation. So no stretch is cut
// in pieces or listed twice.
pub spec fn are_whole_and_in_order(spans: [Span]) -> Bool {
  every later in 0..spans.size {
    every earlier in 0..later {
      spans[earlier].is_before(spans[later])
        and if spans[earlier].sensation == spans[later].sensation {
          spans[earlier].end < spans[later].start
        }
    }
  }
}

// Returns the longest spans throughout which `holds` is true, in the order in which they start.
pub fn find(holds: pure fn(MomentIndex, SensationIndex) -> Bool) -> List<Span> {
  claim every span in result {
    every moment in span.start..span.end { holds(moment, span.sensation) }
  }

  claim every moment in 0..moment_count {
    every sensation in 0..max_sensations {
      if holds(moment, sensation) { is_covered(result, moment, sensation) }
    }
  }

  claim are_whole_and_in_order(result)

  join(
    List.filled_by(
      moment_count,
      moment => List.filled_by(max_sensations, sensation => holds(moment, sensation)),
    )
  )
}

// `marks` has a row for each moment, and a column for each sensation.
fn join(marks: [List<Bool>]) -> List<Span> {
  require marks.size == moment_count and marks.all(row => row.size == max_sensations)

  claim every span in result {
    every moment in span.start..span.end { marks[moment][span.sensation] }
  }

  claim every moment in 0..moment_count {
    every sensation in 0..max_sensations {
      if marks[moment][sensation] { is_covered(result, moment, sensation) }
    }
  }

  claim are_whole_and_in_order(result)

  var spans = List<Span>()
  for start in 0..moment_count {
    // The spans so far are in order, and began at earlier moments.
    invariant are_whole_and_in_order(spans) and every span in spans { span.start < start }

    // Each span runs on for as long as its marks do.
    invariant every span in spans {
      span.end == moment_count or not marks[span.end][span.sensation]
    }

    // So a mark that carries on from the moment before is already in a span, and can be skipped.
    invariant every moment in 0..start {
      every each in 0..max_sensations {
        if marks[moment][each] { is_covered(spans, moment, each) }
      }
    }

    for sensation in 0..max_sensations {
      // Each new span keeps them in order.
      invariant are_whole_and_in_order(spans)

      // So far, each span comes before any that this sensation could start.
      invariant every span in spans {
        span.start < start or (span.start == start and span.sensation < sensation)
      }

      // This moment's marks are covered too, as far as this sensation.
      invariant every moment in 0..=start {
        every each in 0..max_sensations {
          if marks[moment][each] and (moment < start or each < sensation) {
            is_covered(spans, moment, each)
          }
        }
      }

      if not marks[start][sensation] or (start > 0 and marks[start - 1][sensation]) { continue }

      // An earlier span that reached this far would have a mark at the moment before.
      prove every span in spans { span.sensation != sensation or span.end < start }

      var end = start + 1
      while end < moment_count and marks[end][sensation] { end += 1 }
      spans.push(Span { start, end, sensation })
    }
  }

  spans
}
