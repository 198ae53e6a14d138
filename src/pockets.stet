// Finds the pockets in the written layers: groups of black pixels that never reach open air.
//
// Those that are left at the top of the print are open to the air above it.
import ./groups { Joiner, NoNotes }
import ./listing { Listing }
import ./printer { Printer }
import ./region { Region }
import ./section { Section, Step }
import ./stencil { Stencil }

// This is most of the work, so each core does it for the layers that it writes. Nothing is lit
// beneath the first layer, which makes the plate open air.
pub fn steps_of(layers: [Stencil], beneath: Region?) -> List<Step> {
  var below = Section.around(beneath else Region([])), steps = List<Step>()
  for layer in layers {
    above = Section.around(layer.lit)
    steps.push(above.step_from(below))
    below = above
  }

  steps
}

pub type Census {
  pub readonly pockets: Listing,
  joiner: Joiner<NoNotes> = Joiner(),
  early: Map<Int, List<Step>> = Map(),
}

pub fn Census.new(machine: Printer) -> Census { Census { pockets: Listing(machine) } }

// Takes the steps of some layers, which may come in any order.
pub fn Census.put(edit self, first: Int, take steps: List<Step>) {
  @early[first] = steps
  while @early.swap_remove(@joiner.layer) is some(next) {
    for step in next {
      for (pocket, _) in @joiner.add(step) { @pockets.add(pocket) }
    }
  }
}
