// A portrait is all that a bee's card says about her.
import shading { Vec2 }
import ../life/bee { Bee }
import ../life/hive { names }
import ../life/laws { is_unwatched, is_welcome }
import ../life/world { World }
import ../rules/guard { Arrival, tolerance }
import ../rules/honey { BeeId, HiveId, Load }
import ../rules/scent { Scent, Share, percent, strangeness }

// `door` is the hive that she's at or making for, or else her own. The fields after it say how its
// guards would see her now, and whether she might get by without being seen. For one who's being
// thrown out, that's her next try.
pub data Portrait {
  home: Text,
  doing: Text,
  cargo: Load,
  scent: Scent,
  door: Text,
  family: Scent,
  percent_strange: Int,
  allowed: Share,
  would_pass: Bool,
  might_slip_in: Bool,
  is_thrown_out: Bool,
}

pub fn Portrait.of(world: World, id: BeeId) -> Portrait {
  // The card foretells what the guards at the door that it names would really decide. Her
  // strangeness, as it's printed, agrees with that and is within one percent of the truth.
  spec named = door_ahead(world.bees[id])
  spec true_strangeness = strangeness(world.bees[id].scent, world.hives[named].family)

  claim result.door == names[named] and result.would_pass == is_welcome(world, id, named)
  claim result.would_pass == (result.percent_strange * percent <= result.allowed)
  claim (result.percent_strange * percent - true_strangeness).abs() < percent

  // What it says that the guards allow is just what they'd go by, whatever she smelled like.
  claim result.allowed == tolerance(world.ledger.loads[id], world.hives[named].alertness)
  claim every smell: Scent {
    world.hives[named].admits(Arrival { scent: smell, cargo: world.ledger.loads[id] })
      == (strangeness(smell, world.hives[named].family) <= result.allowed)
  }

  // It promises no refusal to a bee who's in a gap with no guard, or who may yet be called to one.
  spec entrance = world.doors[named]
  spec is_in_a_gap = any held in entrance.gaps { held?.bee == id }

  claim if is_unwatched(world, id, named) { result.might_slip_in }
  claim if not is_in_a_gap and entrance.open_gaps > world.garrisons[named].guards {
    result.might_slip_in
  }

  (bee, cargo) = (world.bees[id], world.ledger.loads[id])
  door = door_ahead(bee)
  hive = world.hives[door]
  would_pass = hive.admits(Arrival { scent: bee.scent, cargo })

  // Her strangeness is rounded to the nearest percent that's on her own side of the guards' line.
  allowed = tolerance(cargo, hive.alertness)
  last_inside = allowed / percent
  nearest = (strangeness(bee.scent, hive.family) + percent / 2) / percent
  Portrait {
    home: names[bee.home],
    doing: doing(bee, door, cargo),
    cargo,
    scent: bee.scent,
    door: names[door],
    family: hive.family,
    percent_strange: if would_pass {
      min(nearest, last_inside)
    } else {
      max(nearest, last_inside + 1)
    },
    allowed,
    would_pass,
    might_slip_in: might_slip_in(world, id, door),
    is_thrown_out: bee.activity is :thrown_out(_),
  }
}

// Until she has a gap, she may get any that's open, and the last is the least likely to be guarded.
fn might_slip_in(world: World, id: BeeId, hive: HiveId) -> Bool {
  door = world.doors[hive]
  gap = door.gaps.find_last_where(held => held?.bee == id) else (door.open_gaps - 1)
  not world.garrisons[hive].is_sure_to_cover(gap)
}

fn door_ahead(bee: Bee) -> HiveId {
  match bee.activity {
    :indoors(hive) | :flying_to(hive) | :queuing(hive) | :walking_in(hive) | :thrown_out(hive) =>
      hive
    :flying_out | :feeding => bee.home
  }
}

fn doing(bee: Bee, door: HiveId, cargo: Load) -> Text {
  (name, is_home, is_robber) = (names[door], door == bee.home, bee.role == :robber)
  match bee.activity {
    :flying_out => "Out foraging"
    :feeding => "Feeling for something sweet"
    :flying_to(_) if is_home and is_robber and cargo > 0 => "Making off with the loot"
    :flying_to(_) if is_home => "Flying home"
    :flying_to(_) if is_robber => "On her way to rob {name}"
    :flying_to(_) => "Lost, and making for {name}"
    :queuing(_) if is_home => "Waiting at her own door"
    :queuing(_) => "Waiting at {name}'s door"
    :thrown_out(_) if is_home => "Turned away by her own sisters"
    :thrown_out(_) => "Thrown out of {name}"
    _ if is_home => "Safe at home"
    _ if is_robber => "Inside {name}, robbing it"
    else => "Taken in by {name}"
  }
}

// The nearest bee that's in sight and within `reach` of a place.
pub fn bee_near(world: World, at: Vec2, reach: F32) -> BeeId? {
  var found: BeeId? = none, nearest = reach
  for id, bee in world.bees {
    distance = (bee.at - at).length()
    if distance < nearest and bee.activity is not :indoors(_) { (found, nearest) = (id, distance) }
  }

  found
}
