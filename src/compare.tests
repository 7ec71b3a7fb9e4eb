import random
import ./helpers { any_night }
import ./yardstick { alike_plans, wastes_a_nest }

// A plan's place in the list decides its chance, so a seed's game depends on their order too.
test "each sound plan is the first of those alike, unless that gives up a nest for nothing" {
  set_time_limit(120s)
  level = each(1..=6)
  side = each(Side.all)
  var rng = random.new(100 * level + each(0..3))
  night = any_night(level, edit rng)
  sound = sound_plans(night, side).map(rated => rated.plan)
  groups = alike_plans(night, side).filter(alike => sound.any(plan => alike.has(plan)))
  expect groups.size == sound.size
  for index, plan in sound {
    alike = groups[index]
    expect alike.has(plan) and not wastes_a_nest(night, side, plan, alike)
    expect plan == alike[0] or wastes_a_nest(night, side, alike[0], alike)
  }
}
