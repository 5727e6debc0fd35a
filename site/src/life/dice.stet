// Random choices, in the F32s that the world is measured in.
import math { tau }
import random
import shading { Vec2, direction, mix }

pub type Dice { rng: random.Rng }

pub fn Dice.new(seed: Int) -> Dice { Dice { rng: random.new(seed) } }

pub fn Dice.below(edit self, limit: Int) -> Int { @rng.below(limit) }

pub fn Dice.between(edit self, low: F32, high: F32) -> F32 { mix(low, high, F32(@rng.float())) }

pub fn Dice.chance(edit self, probability: F32) -> Bool { @rng.float() < probability }

pub fn Dice.within(edit self, radius: F32) -> Vec2 {
  direction(@between(0, tau)) * (radius * @between(0, 1).sqrt())
}

pub fn Dice.choice<T: Copy>(edit self, items: [T]) -> T? { @rng.choice(items) }

// Picks a position in proportion to its weight, or none if nothing has any.
pub fn Dice.weighted(edit self, weights: [F32]) -> Int? {
  @rng.weighted(weights.map(weight => F64(weight)))
}

pub fn Dice.shuffle<T>(edit self, edit items: [T]) { @rng.shuffle(edit items) }
