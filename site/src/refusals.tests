// Each way that the vine can turn a gesture down, in the pixels of a window of 1344 by 848.
import shading { direction }
import ./captions { about_world }
import ./experiments { add_gauges, click, drag, step, trunk }
import ./hand { Touch }
import ./plant/vine { Stem }
import ./world { World, mouse, unstarted }

table Refused   | reason: Str {
  own_stem      | "This is one of the vine's own stems."
  gauged_graft  | "This graft has gauge A."
  pinched_graft | "Grains are caught in this graft's pinch."
  second_gauge  | "This stem already has gauge A"
  fourth_gauge  | "The vine can't take more than three gauges."
  same_graft    | "These two are already joined."
  thirteenth    | "The vine can't take more than 12 grafts."
}

const graft_start = mouse(521, 376)
const graft_end = mouse(672, 508)

// A move of less than 7 pixels.
data Slip { angle: u8, distance: u8 }

fn Slip.from(self, start: Touch) -> Touch {
  Touch { ..start, at: start.at + direction(F32(@angle)) * (F32(@distance % 70) / 80) }
}

// Sets the vine up to refuse, presses, and returns where the pointer has got to.
fn begin(edit world: World, refused: Refused, stem: u8, slip: Slip) -> Touch {
  if refused is :same_graft | :gauged_graft | :pinched_graft {
    drag(edit world, graft_start, graft_end)
  }

  stems: List<Stem> = copy world.plant.vine.stems
  chosen = if refused is :gauged_graft | :pinched_graft { 169 } else { stem % 169 }
  on_stem = Touch { ..trunk, at: stems[chosen].middle() }
  match refused {
    :gauged_graft | :second_gauge => add_gauges(edit world, [on_stem])
    :fourth_gauge => add_gauges(edit world, [1, 2, 3].map(k => Touch {
      ..trunk,
      at: stems[(Int(chosen) + k) % 169].middle(),
    }))
    :pinched_graft => {
      drag(edit world, mouse(600, 180), graft_start)
      step(edit world, 4)
      click(edit world, on_stem)
    }
    :thirteenth => {
      joints =
        world.plant.vine.all(:joint).map(id => Touch { ..trunk, at: world.plant.vine.sites[id].at })
      for k in 70..82 { drag(edit world, joints[k], joints[k + 5]) }
    }
    :own_stem | :same_graft => {}
  }

  if refused is :same_graft | :thirteenth {
    world.press(graft_start)
    world.move(graft_end)
    return graft_end
  }

  world.obey(if refused is :second_gauge | :fourth_gauge { :add_gauge } else { :cut_graft })
  world.press(on_stem)
  world.move(slip.from(on_stem))
  slip.from(on_stem)
}

test "each refusal's reason stays after letting go, while the pointer keeps within 7 pixels" (
  refused: Refused,
  stem: u8,
  slip: Slip,
  wanderings: [Slip; 6],
) {
  set_time_limit(4m)
  var world = unstarted()
  let_go = begin(edit world, refused, stem, slip)
  before = copy world.plant.vine.network
  world.release()
  expect world.plant.vine.network == before
  for wandering in wanderings {
    world.move(wandering.from(let_go))
    world.tick()
    expect about_world(world).starts_with(refused.reason)
  }

  world.move(if (let_go.at - trunk.at).length() > 3 { trunk } else { graft_start })
  expect not about_world(world).starts_with(refused.reason)
}
