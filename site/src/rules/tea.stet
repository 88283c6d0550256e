// Where every drop is. Nothing outside this file can move one, and the picture is drawn from these
// same counts and lists.
import ./cloth { Cloth, Spill }
import ./cup { Cup }
import ./drop { Drop, Fate, running_over }
import ./pot { Pot }

pub type Tea {
  pub readonly brewed: Int,
  pub readonly in_pot: Int,
  pub readonly air: List<Drop>,
  pub readonly cups: List<Cup>,
  pub readonly cloth: Cloth,
}
  // Every drop is in the pot, in the air, in a cup or on the cloth.
  claim @in_pot + @air.size + @cups.sum(cup => cup.drops) + @cloth.soaked() == @brewed
  claim @in_pot >= 0
  // Nothing runs over unless a cup is full to the brim.
  claim if @cloth.soaked_by(:overflow) > 0 or any drop in @air { drop.course is :running_over } {
    any cup in @cups { cup.drops == cup.style.capacity }
  }
  claim every method { @keeps(old self) }

// What has been caught or spilled stays where it is, and nothing goes back into the pot.
pub spec fn Tea.keeps(self, earlier: Tea) -> Bool {
  @brewed == earlier.brewed
    and @in_pot <= earlier.in_pot
    and @cups.size == earlier.cups.size
    and every index, was in earlier.cups { @cups[index].keeps(was) }
    and @cloth.keeps(earlier.cloth)
}

// The drops that clung to the lip and those that left it cleanly, less any that have gone into a
// cup.
pub spec fn Tea.clung(self) -> Int {
  @cloth.soaked_by(:dribble) + @air.count(drop => drop.is_dribbling())
}

pub spec fn Tea.thrown(self) -> Int {
  @cloth.soaked_by(:shortfall) + @cloth.soaked_by(:overshoot) + @air.count(drop => drop.is_thrown())
}

pub fn Tea.new(in_pot: Size, take cups: List<Cup>) -> Tea {
  claim result.in_pot == in_pot and result.air.is_empty() and result.cloth.stains.is_empty()
  claim identical(result.cups, old cups)

  Tea { brewed: in_pot + cups.sum(cup => cup.drops), in_pot, air: [], cups, cloth: Cloth() }
}

pub fn Tea.in_cups(self) -> Int {
  // The four figures that the page shows add up.
  claim @in_pot + @air.size + result + @cloth.soaked() == @brewed

  @cups.sum(cup => cup.drops)
}

// An empty pot pours nothing.
pub fn Tea.pour(edit self, drop: Drop) {
  proved require drop.course is :thrown(_) | :clinging(_) | :dripping
  claim @in_pot == max(old @in_pot - 1, 0)
  claim identical(@cups, old @cups) and identical(@cloth, old @cloth)
  claim identical(@air, if old @in_pot == 0 { old @air } else { old @air + [drop] })

  if @in_pot == 0 { return }
  @in_pot -= 1
  @air.push(drop)
}

// Moves the drops that are in the air on by one tick.
pub fn Tea.fall(edit self, pot: Pot) {
  claim @in_pot == old @in_pot
  claim @clung() <= old @clung() and @thrown() <= old @thrown()

  // Each drop falls among these cups.
  claim before Drop.fate(_, _, cups) {
    cups.size == old @cups.size and every index, was in old @cups { cups[index].keeps(was) }
  }

  // Each drop meets its own fate, and no other.
  claim every index in 0..old @air.size { Tea.settle(index: index) called }
  claim before Tea.settle(tea, index, fate) { identical(fate, tea.air[index].fate(pot, tea.cups)) }

  // The cloth gets just the drops that land, each as its own kind of spill.
  claim every source: Spill {
    @cloth.soaked_by(source)
      == old @cloth.soaked_by(source) + (old @air).count(drop => drop.lands_as(source))
  }

  for index in reverse 0..@air.size {
    invariant @keeps(old self)
    invariant @clung() <= old @clung() and @thrown() <= old @thrown()
    invariant index <= @air.size and identical(@air[..index], (old @air)[..index])

    // Going backward leaves the drops before `index` untouched, and those from it on are counted.
    invariant every source: Spill {
      @cloth.soaked_by(source)
        == old @cloth.soaked_by(source) + (old @air)[index..].count(drop => drop.lands_as(source))
    }

    prove identical(@air[index], (old @air)[index])
    prove identical((old @air)[index..], [(old @air)[index]] + (old @air)[index + 1..])
    @settle(index, @air[index].fate(pot, @cups))
  }
}

fn Tea.settle(edit self, index: Size, fate: Fate) {
  proved require index < @air.size
  proved require if fate is :landed(_, :overflow) | :airborne(Drop { course: :running_over, .. }) {
    @air[index].course is :running_over
  }

  claim @in_pot == old @in_pot

  // The cloth gets just the drop that landed.
  claim every source: Spill {
    @cloth.soaked_by(source)
      == old @cloth.soaked_by(source)
        + (if fate is :landed(_, kind) and kind == source { 1 } else { 0 })
  }

  // A cup gets just the drop that it caught, if there's room.
  claim every at, was in old @cups {
    is_taken = fate is :caught(cup) and cup == at and was.drops < was.style.capacity
    @cups[at].drops == was.drops + (if is_taken { 1 } else { 0 })
  }

  claim if fate is :airborne(moved) { identical(@air.get(index), some(moved)) }
  claim if fate is :caught(cup)
      and (old @cups).get(cup) is some(was)
      and was.drops == was.style.capacity {
    @air.get(index) is some(drop) and drop.course is :running_over
  }

  match fate {
    :airborne(moved) => @air[index] = moved
    :landed(x, source) => {
      _ = @air.remove(index)
      @cloth.soak_up(x, source)
    }
    :caught(cup) => {
      if @cups[cup].take_drop() {
        _ = @air.remove(index)
      } else {
        @air[index] = running_over(@cups[cup], @air[index].number)
      }
    }
  }
}
