// Each way that the vine can turn a gesture down.
import shading { Vec2, direction }
import test_tabs { css, wait }
import ./captions { about_world }
import ./plant/growth
import ./testing/pages
import ./testing/places { air, first_graft, graft_end, graft_start, own_stems, pixel, trunk }
import ./testing/worlds {
  add_gauges, click, cut, drag, make_graft, middle_of, paused, pinches, point, start_drag, step,
}
import ./world { World, unstarted }

table Refused   | reason: Str {
  own_stem      | "This is one of the vine's own stems."
  gauged_graft  | "This graft has gauge A."
  pinched_graft | "Grains are caught in this graft's pinch."
  second_gauge  | "This stem already has gauge A"
  fourth_gauge  | "The vine can't take more than three gauges."
  same_graft    | "These two are already joined."
  thirteenth    | "The vine can't take more than 12 grafts."
}

// A move of less than 7 pixels.
data Slip { angle: u8, distance: u8 }

fn Slip.from(self, start: Vec2) -> Vec2 {
  start + direction(F32(@angle)) * (F32(@distance % 70) / 80)
}

// Sets the vine up to refuse, presses, and returns where the pointer has got to.
fn begin(edit world: World, refused: Refused, stem: u8, slip: Slip) -> Vec2 {
  if refused is :same_graft | :gauged_graft | :pinched_graft { make_graft(edit world) }

  chosen = if refused is :gauged_graft | :pinched_graft { first_graft } else { stem % own_stems }
  on_stem = middle_of(world, chosen)
  match refused {
    :gauged_graft | :second_gauge => add_gauges(edit world, [on_stem])
    :fourth_gauge => {
      others = [1, 2, 3].map(k => middle_of(world, (Int(chosen) + k) % own_stems))
      add_gauges(edit world, others)
    }
    :pinched_graft => {
      drag(edit world, air, graft_start)
      step(edit world, 4)
      click(edit world, on_stem)
    }
    :thirteenth => {
      joints = world.plant.vine.all(:joint).map(id => world.plant.vine.sites[id].at)
      for k in 70..82 { drag(edit world, joints[k], joints[k + 5]) }
    }
    :own_stem | :same_graft => {}
  }

  if refused is :same_graft | :thirteenth {
    start_drag(edit world, graft_start, graft_end)
    return graft_end
  }

  world.obey(if refused is :second_gauge | :fourth_gauge { :add_gauge } else { :cut_graft })
  start_drag(edit world, on_stem, slip.from(on_stem))
  slip.from(on_stem)
}

test "each refusal's reason stays after letting go, while the pointer keeps within 7 pixels" (
  refused: Refused,
  stem: u8,
  slip: Slip,
  wanderings: [Slip; 6],
) {
  set_time_limit(4m)
  var world = unstarted()
  let_go = begin(edit world, refused, stem, slip)
  before = copy world.plant.vine.network
  world.release()
  expect world.plant.vine.network == before
  for wandering in wanderings {
    point(edit world, wandering.from(let_go))
    world.tick()
    expect about_world(world).starts_with(refused.reason)
  }

  point(edit world, if (let_go - trunk).length() > 3 { trunk } else { graft_start })
  expect not about_world(world).starts_with(refused.reason)
}

test "a refused cut stays explained over the air, and is forgotten on the next stem" {
  var world = paused()
  cut(edit world, trunk)
  point(edit world, air)
  expect about_world(world).starts_with(Refused.own_stem.reason)
  for at in [pixel(630, 594), trunk] {
    point(edit world, at)
    expect about_world(world)
      == "The sap here runs toward the base. Click to pinch it, or drag to graft."
  }

  expect pinches(world).is_empty()
}

test "a thirteenth graft's refusal is still explained once it's let go" with test_tabs {
  set_time_limit(8m)
  tab = pages.open_paused()
  vine = growth.grow()
  roots = vine.all(:joint).map(id => vine.sites[id].at).filter(at => at.y > 76)
  for k in 0..12 { pages.drag(tab, roots[k], roots[k + 5]) }
  pages.add_gauges(tab, [trunk])
  pages.make_graft(tab)
  wait(1s)
  expect tab.texts(css(".caption"))
    == ["The vine can't take more than 12 grafts. Cut one to make room for another."]
  expect tab.count(css(".mark")) == tab.count(css(".mark.graft")) == 12
}
