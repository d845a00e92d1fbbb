// The figures and the words that the page shows about the world.
import ./captions
import ./gauges/cards { Card, cards_of }
import ./gauges/tags { Tag, tags_on }
import ./rules/sap { Ledger }
import ./world { Tool, World }

pub data Readout {
  ledger: Ledger,
  feeders: Int,
  dependents: Int,
  skips_to_night: Bool,
  is_sun_held: Bool,
  is_paused: Bool,
  tool: Tool?,
  caption: Text,
  tags: List<Tag>,
  cards: List<Card>,
}

pub fn Readout.new(world: World) -> Readout {
  claim result.ledger == world.plant.sap.ledger()
  claim never panics

  leaves = world.plant.vine.all(:leaf)
  feeders = leaves.count(leaf => world.plant.conditions[leaf].is_lit())
  Readout {
    ledger: world.plant.sap.ledger(),
    feeders,
    dependents: leaves.size - feeders,
    skips_to_night: world.bound_for().is_up(),
    is_sun_held: world.is_sun_held,
    is_paused: world.is_paused,
    tool: world.tool,
    caption: captions.about_world(world),
    tags: tags_on(world),
    cards: cards_of(world),
  }
}
