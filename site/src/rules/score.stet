// What a cup and a pot are worth.
import ./cup { Cup }

// A cup that's within this many drops of its line counts as on it.
pub const tolerance = 5
pub const full_marks = 100
pub const points_a_missed_drop = 2

// How many drops a cup is over its line. It's negative if the cup is short.
pub fn excess(cup: Cup) -> Int { cup.drops - cup.line }

pub fn is_on_the_line(cup: Cup) -> Bool {
  claim result == (cup_points(cup) == 100)

  excess(cup).abs() <= tolerance
}

// Whether more tea could only make the cup worse.
pub fn is_filled(cup: Cup) -> Bool { excess(cup) >= -tolerance }

pub fn cup_points(cup: Cup) -> Int {
  claim 0 <= result <= 100
  claim (result == 100) == (cup.line - 5 <= cup.drops <= cup.line + 5)
  claim if cup.drops < cup.line - 5 { result == max(100 - 2 * (cup.line - 5 - cup.drops), 0) }
  claim if cup.drops > cup.line + 5 { result == max(100 - 2 * (cup.drops - cup.line - 5), 0) }

  max(full_marks - points_a_missed_drop * max(excess(cup).abs() - tolerance, 0), 0)
}

// Each drop on the cloth costs a point, though a pot is never worth less than nothing.
pub fn pot_points(served: [Cup], spilled: Int) -> Int { max(served.sum(cup_points) - spilled, 0) }

pub proof fn a_closer_cup_never_scores_less(closer: Cup, further: Cup) {
  claim if (closer.drops - closer.line).abs() <= (further.drops - further.line).abs() {
    cup_points(closer) >= cup_points(further)
  }
}

pub proof fn spilling_more_never_scores_more(served: [Cup], less: Size, more: Size) {
  claim if less <= more { pot_points(served, less) >= pot_points(served, more) }
}

pub proof fn each_further_cup_adds_at_most_100(first: [Cup], all: [Cup]) {
  require first.size <= all.size
  require every index, cup in first {
    all[index].drops == cup.drops and all[index].line == cup.line
  }

  claim all.sum(cup_points) <= first.sum(cup_points) + 100 * (all.size - first.size)

  if all.size > 0 {
    each_further_cup_adds_at_most_100(first[..min(first.size, all.size - 1)], all[..all.size - 1])
  }
}
