// Joins the moments at which something is true of a sensation into stretches of the mouthful.
import ./terms { max_sensations, moment_count, MomentIndex, SensationIndex }

// `end` is the first moment after the span, so both ends are also percents of the mouthful.
pub data Span { start: MomentIndex, end: Int, sensation: SensationIndex }
  where start < end <= moment_count

pub spec fn Span.covers(self, moment: Int, sensation: Int) -> Bool {
  @start <= moment < @end and @sensation == sensation
}

spec fn is_covered(spans: [Span], moment: Int, sensation: Int) -> Bool {
  any span in spans { span.covers(moment, sensation) }
}

// Returns the longest spans throughout which `holds` is true, in the order in which they start.
pub fn find(holds: pure fn(MomentIndex, SensationIndex) -> Bool) -> List<Span> {
  claim every span in result {
    every moment in span.start..span.end { holds(moment, span.sensation) }
  }

  claim every moment in 0..moment_count {
    every sensation in 0..max_sensations {
      if holds(moment, sensation) { is_covered(result, moment, sensation) }
    }
  }

  var spans = List<Span>()
  for start in 0..moment_count {
    invariant every span in spans {
      span.end == moment_count or not holds(span.end, span.sensation)
    }

    invariant every moment in 0..start {
      every each in 0..max_sensations {
        if holds(moment, each) { is_covered(spans, moment, each) }
      }
    }

    for sensation in 0..max_sensations {
      invariant every each in 0..sensation {
        if holds(start, each) { is_covered(spans, start, each) }
      }

      if not holds(start, sensation) or (start > 0 and holds(start - 1, sensation)) { continue }
      var end = start + 1
      while end < moment_count and holds(end, sensation) { end += 1 }
      spans.push(Span { start, end, sensation })
    }
  }

  spans
}
