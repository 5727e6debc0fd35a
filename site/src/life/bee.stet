// One bee: what she smells of, what she's doing, and how she moves.
import math { pi, tau }
import shading { Vec2, direction, modulo, saturate, sin, vec2 }
import ../rules/honey { HiveId }
import ../rules/scent { Note, Scent, Share, percent }
import ./dice { Dice }
import ./hive { Lead }
import ./layout

// What she's really up to, which the viewer can see and a guard can't.
pub type Role = forager | lost | robber

pub type Activity =
  | indoors(HiveId)
  | flying_out
  | feeding
  | flying_to(HiveId)
  | queuing(HiveId)
  | walking_in(HiveId)
  | thrown_out(HiveId)

// `home` is where she was born. `quirk` is a note of her own, which is why no two sisters smell
// quite alike. `timer` counts down the seconds of an activity that takes a set time. `setbacks`
// counts the empty flowers and the refusals since she last left a hive. `trail` has her latest
// places, with the newest first.
pub data Bee {
  home: HiveId,
  quirk: Note,
  quirk_amount: Share,
  boldness: F32,
  scent: Scent,
  cargo_scent: Scent,
  role: Role = :forager,
  activity: Activity,
  timer: F32,
  setbacks: Int = 0,
  lead: Lead? = none,
  at: Vec2,
  goal: Vec2,
  velocity: Vec2 = Vec2.zero(),
  heading: F32 = 0,
  wobble: F32,
  trail: [Vec2; trail_length],
}

pub const trail_length = 12

const flying_speed: F32 = 135

pub fn Bee.new(home: HiveId, smell: Scent, edit dice: Dice) -> Bee {
  Bee {
    home,
    quirk: Note.all[dice.below(scent.note_count)],
    quirk_amount: dice.below(24 * percent),
    boldness: dice.between(0, 1),
    scent: smell,
    cargo_scent: smell,
    activity: :indoors(home),
    timer: dice.between(0, 16),
    at: layout.door(home),
    goal: layout.door(home),
    wobble: dice.between(0, tau),
    trail: [layout.door(home); trail_length],
  }
}

pub fn Bee.begin(edit self, activity: Activity, seconds: F32 = 0) {
  (@activity, @timer) = (activity, seconds)
}

pub fn Bee.take_off(edit self, from: Vec2, velocity: Vec2) {
  (@at, @velocity, @heading) = (from, velocity, angle_of(velocity))
  @trail = [from; trail_length]
}

pub fn Bee.extend_trail(edit self) {
  for point in reverse 1..trail_length { @trail[point] = @trail[point - 1] }
}

pub fn Bee.is_airborne(self) -> Bool { @activity is :flying_out | :flying_to(_) | :thrown_out(_) }

pub fn Bee.has_arrived(self) -> Bool { (@goal - @at).length() < 9 }

// Moves her on by one short step, in the way that suits what she's doing.
pub fn Bee.move(edit self, seconds: F32) {
  @timer -= seconds
  match @activity {
    :indoors(_) => return
    :flying_out => @fly(seconds, @goal)
    :flying_to(_) => @fly(seconds, @approach())
    :feeding => @walk(seconds, @heading + sin(@wobble))
    :queuing(hive) | :walking_in(hive) => @walk(seconds, angle_of(layout.door(hive) - @at))
    :thrown_out(_) => @tumble(seconds)
  }

  @at += @velocity * seconds
  @trail[0] = @at
  @wobble = modulo(@wobble + seconds * (2 + @boldness * 2), tau)
}

// A door is approached from the front, so a flight from one hive to another swings out over the
// meadow, where the viewer can see it.
fn Bee.approach(self) -> Vec2 { @goal + vec2(0, min((@goal.x - @at.x).abs() * 1.1, 330)) }

// Every bee veers the same way, so the traffic out and the traffic home form two separate streams.
fn Bee.fly(edit self, seconds: F32, aim: Vec2) {
  ahead = aim - @at
  remoteness = saturate((@goal - @at).length() / 220)
  veer = direction(remoteness * (0.2 + sin(@wobble) * 0.3))
  speed = flying_speed * (0.5 + remoteness * 0.6 + @boldness * 0.2)
  wanted = ahead.normalize_or_zero().rotate(veer) * speed
  @velocity = @velocity.mix(wanted, seconds * (9 - remoteness * 6))
  @turn_toward(angle_of(@velocity), seconds * 14)
}

fn Bee.walk(edit self, seconds: F32, facing: F32) {
  ahead = @goal - @at
  @velocity = ahead * (5 / (1 + ahead.length() / 45))
  @turn_toward(facing + sin(@wobble * 2) * 0.25, seconds * 6)
}

fn Bee.tumble(edit self, seconds: F32) {
  @velocity *= 1 - seconds * 2.2
  @heading += seconds * @velocity.length() * 0.07
}

fn Bee.turn_toward(edit self, angle: F32, amount: F32) {
  @heading = modulo(@heading + (modulo(angle - @heading + pi, tau) - pi) * amount, tau)
}

fn angle_of(vector: Vec2) -> F32 { vector.y.atan2(vector.x) }
