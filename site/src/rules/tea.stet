// Where every drop is. Nothing outside this file can move one, and the picture is drawn from these
// same counts and lists.
import ./cloth { Cloth }
import ./cup { Cup }
import ./drop { Drop, Fate, running_over }
import ./pot { Pot }

pub type Tea {
  pub readonly brewed: Int,
  pub readonly in_pot: Int,
  pub readonly air: List<Drop>,
  pub readonly cups: List<Cup>,
  pub readonly cloth: Cloth,
}
  // Every drop is in the pot, in the air, in a cup or on the cloth.
  claim @in_pot + @air.size + @cups.sum(cup => cup.drops) + @cloth.soaked() == @brewed
  claim @in_pot >= 0
  claim every method { @keeps(old self) }

// What has been caught or spilled stays where it is, and nothing goes back into the pot.
pub spec fn Tea.keeps(self, earlier: Tea) -> Bool {
  @brewed == earlier.brewed
    and @in_pot <= earlier.in_pot
    and @cups.size == earlier.cups.size
    and every index, was in earlier.cups { @cups[index].keeps(was) }
    and @cloth.keeps(earlier.cloth)
}

pub fn Tea.new(in_pot: Size, take cups: List<Cup>) -> Tea {
  claim result.in_pot == in_pot and result.air.is_empty() and result.cloth.stains.is_empty()
  claim identical(result.cups, old cups)

  Tea { brewed: in_pot + cups.sum(cup => cup.drops), in_pot, air: [], cups, cloth: Cloth() }
}

pub fn Tea.in_cups(self) -> Int {
  // The four figures that the page shows add up.
  claim @in_pot + @air.size + result + @cloth.soaked() == @brewed

  @cups.sum(cup => cup.drops)
}

// An empty pot pours nothing.
pub fn Tea.pour(edit self, drop: Drop) {
  claim @brewed == old @brewed
  claim @in_pot == max(old @in_pot - 1, 0)
  claim identical(@cups, old @cups) and identical(@cloth, old @cloth)

  if @in_pot == 0 { return }
  @in_pot -= 1
  @air.push(drop)
}

// Moves the drops that are in the air on by one tick.
pub fn Tea.fall(edit self, pot: Pot) {
  claim @brewed == old @brewed and @in_pot == old @in_pot and @cups.size == old @cups.size

  for index in reverse 0..@air.size {
    invariant @keeps(old self)

    @settle(index, @air[index].fate(pot, @cups))
  }
}

fn Tea.settle(edit self, index: Size, fate: Fate) {
  claim @brewed == old @brewed and @in_pot == old @in_pot and @cups.size == old @cups.size

  // What has been caught or spilled stays so.
  claim every cup in 0..@cups.size { @cups[cup].drops >= (old @cups)[cup].drops }
  claim @cloth.soaked() >= old @cloth.soaked()

  match fate {
    :airborne(moved) => @air[index] = moved
    :landed(x, source) => {
      _ = @air.remove(index)
      @cloth.soak_up(x, source)
    }
    :caught(cup) => {
      if @cups[cup].take_drop() {
        _ = @air.remove(index)
      } else {
        @air[index] = running_over(@cups[cup], @air[index].number)
      }
    }
  }
}
