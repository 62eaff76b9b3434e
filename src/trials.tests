// What most random tests begin with: a world, its tariff as the library reads it, and ten products.
import random { Rng }
import ./classification { Classification }
import ./classify { classify }
import ./goods { Goods }
import ./product { Product, read_product }
import ./tariff { Tariff }
import ./tariff_file { read_tariff }
import ./worlds { Gap, Thing, World, new_thing, new_world }

// A product, and what its label leaves out.
pub data Sample { thing: Thing, gaps: List<Gap> }

pub fn Sample.json(self) -> Text { @thing.json(@gaps) }

pub fn Sample.product(self) -> Product { read_product(@json()) }

pub data Trial { world: World, tree: Tariff, samples: List<Sample> }

// The products take turns at the chances in `hiding`, which are those of leaving a field out. With
// none, they're told in full. `nesting` is the chance of a set, of components and of a machine.
pub fn new_samples(edit rng: Rng, world: World, hiding: [F64], nesting: F64 = 0.3) -> List<Sample> {
  var samples = List<Sample>()
  for at in 0..10 {
    thing = new_thing(edit rng, world, nesting: nesting)
    gaps: List<Gap> = if hiding.is_empty() {
      []
    } else {
      thing.new_gaps(edit rng, hiding[at % hiding.size])
    }

    samples.push(Sample { thing, gaps })
  }

  samples
}

pub fn new_trial(edit rng: Rng, hiding: [F64] = [], nesting: F64 = 0.3) -> Trial {
  world = new_world(edit rng)
  samples = new_samples(edit rng, world, hiding, nesting)
  Trial { tree: read_tariff(world.json()), world, samples }
}

pub fn classified(tree: Tariff, thing: Thing, gaps: [Gap] = []) -> Classification {
  classify(tree, Goods(read_product(thing.json(gaps))))
}
