// The few test helpers that need to write a World's own fields. testing/worlds.tests has the rest.

// A world with no head start, which is much quicker to make.
pub fn unstarted() -> World { World { plant: Plant(1), sun: sun.morning, hand: Hand() } }

// These set a world up without a gesture, for tests of the gestures themselves.
pub fn force_sun(edit world: World, sun: Sun) { world.sun = sun }

pub fn force_graft(edit world: World, from: NodeId, to: NodeId) { _ = world.plant.graft(from, to) }

pub fn force_pinch(edit world: World, stem: VeinId) { world.plant.toggle_pinch(stem) }
