// Where a colony's soldiers stand, and the rules for where they may.
import ./branch { Branch, Door, Letter, Side, letter_count }
import ./level { Level, has_soldier }

pub const soldier_count = 6
const max_heads_per_door = 2

// A soldier is known by the width of its head. A colony has at most one of each.
pub type Soldier = Int where 1 <= it <= soldier_count

// Each soldier has one post, so none can be at two doorways. A soldier with none is still waiting,
// or is one that the colony lacks.
pub data Plan { posts: [Letter?; soldier_count] = [none; soldier_count] }

pub fn Plan.post_of(self, soldier: Soldier) -> Letter? { @posts[soldier - 1] }

// Lists the soldiers at a doorway, narrowest first.
pub fn Plan.soldiers_at(self, letter: Letter) -> List<Soldier> {
  var soldiers = List<Soldier>()
  for soldier in 1..=soldier_count {
    if @post_of(soldier) == letter { soldiers.push(soldier) }
  }

  soldiers
}

// Lists the soldiers that the colony has and that have no post, narrowest first.
pub fn Plan.waiting(self, level: Level, side: Side) -> List<Soldier> {
  var soldiers = List<Soldier>()
  for soldier in 1..=soldier_count {
    if has_soldier(level, side, soldier) and @post_of(soldier) is none { soldiers.push(soldier) }
  }

  soldiers
}

// One colony's heads in one doorway.
pub data Heads { count: Int = 0, width: Int = 0, widest: Int = 0 }

spec fn Plan.one_if_at(self, soldier: Soldier, letter: Letter) -> Int {
  if @post_of(soldier) == letter { 1 } else { 0 }
}

// These two are written out for all six soldiers, so that proofs about them need no induction.
pub spec fn Plan.count_at(self, letter: Letter) -> Int {
  @one_if_at(1, letter)
    + @one_if_at(2, letter)
    + @one_if_at(3, letter)
    + @one_if_at(4, letter)
    + @one_if_at(5, letter)
    + @one_if_at(6, letter)
}

pub spec fn Plan.width_at(self, letter: Letter) -> Int {
  @one_if_at(1, letter)
    + 2 * @one_if_at(2, letter)
    + 3 * @one_if_at(3, letter)
    + 4 * @one_if_at(4, letter)
    + 5 * @one_if_at(5, letter)
    + 6 * @one_if_at(6, letter)
}

pub fn Plan.heads_at(self, letter: Letter) -> Heads {
  claim result.count == @count_at(letter) and result.width == @width_at(letter)
  claim every soldier: Soldier {
    if @post_of(soldier) == letter { soldier <= result.widest }
  }

  claim if result.count > 0 {
    1 <= result.widest <= soldier_count and @post_of(result.widest) == letter
  }

  var heads = Heads {}
  for soldier in 1..soldier_count + 1 {
    if @post_of(soldier) == letter {
      heads = Heads { count: heads.count + 1, width: heads.width + soldier, widest: soldier }
    }
  }

  heads
}

pub fn Heads.fill(self, door: Door) -> Bool { @width == door.width }

// The heads at this doorway, if there are any, are allowed there and have room.
pub spec fn Plan.fits_at(self, branch: Branch, side: Side, letter: Letter) -> Bool {
  if @count_at(letter) == 0 { return true }
  door = branch.door(letter) else return false
  door.owner != side.other() and @count_at(letter) <= 2 and @width_at(letter) <= door.width
}

pub spec fn Plan.fits(self, branch: Branch, side: Side) -> Bool {
  every letter: Letter { @fits_at(branch, side, letter) }
}

// A plan that may be played: it fits, and it posts all the colony's soldiers and no others.
pub spec fn Plan.is_legal(self, branch: Branch, side: Side) -> Bool {
  @fits(branch, side) and every soldier: Soldier {
    (@post_of(soldier) is not none) == has_soldier(branch.level, side, soldier)
  }
}

// This checks `is_legal` itself. Every soldier that a colony has is at a doorway, and no head is
// too wide for its hole. One that it lacks is nowhere.
pub proof fn legal_plans_post_everyone(plan: Plan, branch: Branch, side: Side, soldier: Soldier) {
  require plan.is_legal(branch, side)
  claim if has_soldier(branch.level, side, soldier) {
    plan.post_of(soldier) is some(letter)
      and branch.door(letter) is some(door)
      and soldier <= door.width
  } else {
    plan.post_of(soldier) is none
  }
}

pub type Obstacle = no_such_door | other_colony | too_many | too_wide

// The rule for room at a doorway. Says why these heads, and any soldier that's joining them, don't
// all fit, or returns none if they do. Its spec is `fits_at`, which has its own copy of the limit.
fn Heads.lack_of_room(self, door: Door, joining: Soldier? = none) -> Obstacle? {
  most = if joining is none { max_heads_per_door } else { max_heads_per_door - 1 }
  if @count > most { return :too_many }
  if @width + (joining else 0) > door.width { return :too_wide }
  none
}

// Says whether the doorway has room for all the heads that this plan puts there.
pub fn Plan.has_room_at(self, branch: Branch, letter: Letter) -> Bool {
  branch.door(letter) is some(door) and @heads_at(letter).lack_of_room(door) is none
}

// Lists the doorways where this plan puts more heads than there's room for.
pub fn Plan.crowded_doors(self, branch: Branch) -> List<Letter> {
  claim every letter: Letter {
    result.has(letter) == (@count_at(letter) > 0 and not @has_room_at(branch, letter))
  }

  var crowded = List<Letter>()
  for letter in 0..letter_count {
    if @heads_at(letter).count > 0 and not @has_room_at(branch, letter) { crowded.push(letter) }
  }

  crowded
}

// Says why a waiting soldier can't join this doorway, or returns none if it can.
pub fn Plan.obstacle(
  self,
  branch: Branch,
  side: Side,
  soldier: Soldier,
  letter: Letter,
) -> Obstacle? {
  claim if @fits(branch, side) and result is none { @with_post(soldier, letter).fits(branch, side) }

  // Nothing that fits is refused.
  claim if @post_of(soldier) is none and @with_post(soldier, letter).fits(branch, side) {
    result is none
  }

  door = branch.door(letter) else return :no_such_door
  if not door.is_open_to(side) { return :other_colony }
  if @heads_at(letter).lack_of_room(door, joining: soldier) is some(reason) { return reason }

  // This doorway still fits, and no other gains a head. Saying so keeps the proof quick.
  spec joined = @with_post(soldier, letter)
  prove joined.fits_at(branch, side, letter)
  prove every other: Letter {
    if other != letter {
      joined.count_at(other) <= @count_at(other) and joined.width_at(other) <= @width_at(other)
    }
  }

  none
}

pub fn Plan.with_post(self, soldier: Soldier, post: Letter?) -> Plan {
  var posts = @posts
  posts[soldier - 1] = post
  Plan { posts }
}

// Gives each soldier that's waiting here the post that it has in the other plan.
pub fn Plan.laid_over(self, other: Plan) -> Plan {
  claim every soldier: Soldier {
    result.post_of(soldier) == (@post_of(soldier) else other.post_of(soldier))
  }

  var combined = self
  for soldier in 1..soldier_count + 1 {
    if @post_of(soldier) is none {
      combined = combined.with_post(soldier, other.post_of(soldier))
    }
  }

  combined
}

// The colony's soldiers that are at least this wide have posts, and no others do.
spec fn Plan.posts_just_from(self, first: Int, level: Level, side: Side) -> Bool {
  every soldier: Soldier {
    (@post_of(soldier) is not none) == (soldier >= first and has_soldier(level, side, soldier))
  }
}

// This soldier and the wider ones stand as they do in the whole plan.
spec fn Plan.agrees_from(self, whole: Plan, first: Int) -> Bool {
  every soldier: Soldier {
    if soldier >= first { @post_of(soldier) == whole.post_of(soldier) }
  }
}

spec fn has_start_of(plans: [Plan], whole: Plan, first: Int) -> Bool {
  any plan in plans { plan.agrees_from(whole, first) }
}

// Lists every legal plan. There are usually some tens of thousands.
pub fn legal_plans(branch: Branch, side: Side) -> List<Plan> {
  claim every plan in result { plan.is_legal(branch, side) }
  claim every plan: Plan {
    if plan.is_legal(branch, side) { result.has(plan) }
  }

  var plans: List<Plan> = [Plan {}]

  // The widest heads have the fewest choices, so starting with them keeps the lists short.
  for soldier in reverse 1..soldier_count + 1 {
    // Every legal plan has its start in the list, whether or not the colony has this soldier.
    invariant every whole: Plan {
      if whole.is_legal(branch, side) { has_start_of(plans, whole, soldier) }
    }

    if has_soldier(branch.level, side, soldier) {
      plans = with_soldier_posted(plans, branch, side, soldier)
    }
  }

  plans
}

// Extends each plan in every way that has room for the soldier.
fn with_soldier_posted(plans: [Plan], branch: Branch, side: Side, soldier: Soldier) -> List<Plan> {
  proved require has_soldier(branch.level, side, soldier)
  proved require every plan in plans {
    plan.fits(branch, side) and plan.posts_just_from(soldier + 1, branch.level, side)
  }

  claim every plan in result {
    plan.fits(branch, side) and plan.posts_just_from(soldier, branch.level, side)
  }

  claim every whole: Plan {
    if whole.is_legal(branch, side) and has_start_of(plans, whole, soldier + 1) {
      has_start_of(result, whole, soldier)
    }
  }

  var extended = List<Plan>()
  for done, plan in plans {
    // No legal plan is lost: if an earlier plan was the start of one, so is some extended plan.
    invariant every whole: Plan {
      if whole.is_legal(branch, side) and has_start_of(plans[..done], whole, soldier + 1) {
        has_start_of(extended, whole, soldier)
      }
    }

    for letter in 0..letter_count {
      invariant every whole: Plan {
        if whole.is_legal(branch, side)
            and (has_start_of(plans[..done], whole, soldier + 1)
              or (plan.agrees_from(whole, soldier + 1)
                and whole.post_of(soldier) is some(post)
                and post < letter)) {
          has_start_of(extended, whole, soldier)
        }
      }

      if plan.obstacle(branch, side, soldier, letter) is none {
        extended.push(plan.with_post(soldier, letter))
      }
    }
  }

  extended
}
