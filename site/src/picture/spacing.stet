// Keeps the things on one line apart. Everything here is in whole pixels.

pub data Span { left: Int, width: Size }

// Whether these can all go between two edges.
pub fn fit_between(spans: [Span], left: Int, right: Int) -> Bool {
  spans.sum(span => Int(span.width)) <= right - left
}

// Slides apart the spans that are crowded, in the order given, and returns where each then starts.
pub fn spread(spans: [Span], left: Int, right: Int) -> List<Int> {
  claim result.size == spans.size

  // No span covers another, and if there's room for them all, none crosses an edge.
  claim every later in 0..spans.size {
    every earlier in 0..later { result[earlier] + spans[earlier].width <= result[later] }
  }

  claim if spans.sum(span => Int(span.width)) <= right - left {
    every index, span in spans {
      left <= result[index] and result[index] + span.width <= right
    }
  }

  wanted = parted(spans)
  var starts = List<Int>(), free = left, still_needed = spans.sum(span => Int(span.width))
  for index, span in spans {
    invariant still_needed == spans[index..].sum(rest => Int(rest.width))
    invariant if spans.sum(other => Int(other.width)) <= right - left {
      free + still_needed <= right
    }

    start = max(free, min(wanted[index], right - still_needed))
    starts.push(start)
    free = start + span.width
    still_needed -= span.width
  }

  starts
}

// Halfway between pushing each crowd to the left and to the right, so that it stays centered.
fn parted(spans: [Span]) -> List<Int> {
  var leftward = spans.map(span => span.left), rightward = spans.map(span => span.left)
  for index in reverse 1..spans.size {
    leftward[index - 1] = min(leftward[index - 1], leftward[index] - spans[index - 1].width)
  }

  for index in 1..spans.size {
    rightward[index] = max(rightward[index], rightward[index - 1] + spans[index - 1].width)
  }

  List.filled_by(spans.size, index => (leftward[index] + rightward[index]).floor_div(2))
}
