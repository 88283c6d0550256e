// The pots that the potter tests, in order, and the row of cups that's laid for each.
import ./cup { Cup, Percent, Style }

pub const cup_spacing = 280.0

pub table Glaze | title: Str {
  cobalt        | "Cobalt"
  celadon       | "Celadon"
  oxblood       | "Oxblood"
  plum          | "Plum"
  shino         | "Shino"
}

// Later rows have narrower cups, and lines that are nearer the brim.
pub fn cups_for(glaze: Glaze) -> List<Cup> {
  match glaze {
    :cobalt => row([(:teacup, 75), (:teacup, 75), (:teacup, 75), (:teacup, 75), (:teacup, 75)])
    :celadon => row([(:bowl, 80), (:teacup, 60), (:bowl, 70), (:teacup, 85), (:bowl, 80)])
    :oxblood => row([(:mug, 80), (:beaker, 70), (:teacup, 88), (:beaker, 80), (:mug, 70)])
    :plum => row([(:demitasse, 80), (:mug, 90), (:demitasse, 88), (:mug, 85), (:beaker, 88)])
    :shino => row([(:beaker, 92), (:demitasse, 90), (:mug, 94), (:bowl, 92), (:teacup, 93)])
  }
}

fn row(cups: [(Style, Percent)]) -> List<Cup> {
  List.filled_by(cups.size, index => Cup(cups[index].0, cup_spacing * F64(index), cups[index].1))
}
