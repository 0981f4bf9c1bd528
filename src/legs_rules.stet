// What legs may and may not do, for the claims on legs, riders, the race and the game to share. The
// numbers are written out, so that a slip in one of the energy model's constants breaks a proof.
import ./legs { Legs }

// Whether fatigue is all that could be wrong with these legs.
pub spec fn is_rested(legs: Legs) -> Bool {
  legs.reserve == legs.physique.reserve
    and not legs.is_blown
    and legs.fuel == 1_000_000
    and legs.undigested == 0
    and legs.gels == 3
    and legs.seconds_of_eating == 0
}

// A rider who is blown or eating is held to 85% of the threshold. Anyone else can add a kick, which
// fades with the reserve and is halved by a whole day's fatigue.
pub spec fn can_give(legs: Legs, watts: Int) -> Bool {
  if legs.is_blown or legs.seconds_of_eating > 0 { return 100 * watts <= 85 * legs.threshold() }
  kick = watts - legs.threshold()
  fresh_kick = 60 + legs.reserve / 35
  kick <= legs.reserve and 2_000_000 * kick <= fresh_kick * max(2_000_000 - legs.fatigue, 1_000_000)
}

// Whether a second at `watts` can take legs from `before` to `after`.
pub spec fn has_pedaled(before: Legs, after: Legs, watts: Int) -> Bool {
  can_give(before, watts)
    and after.physique == before.physique
    and has_settled_reserve(before, after, watts)
    and has_tired(before, after, watts)
    and has_burned_fuel(before, after, watts)
}

// Every watt above the threshold comes out of the reserve, and easing off refills it. Rest gives
// back no more than it saved, so surging and resting can't beat riding evenly.
spec fn has_settled_reserve(before: Legs, after: Legs, watts: Int) -> Bool {
  (excess, full) = (watts - before.threshold(), before.physique.reserve)
  after.reserve <= before.reserve - excess
    and (if excess >= 0 { after.reserve == before.reserve - excess })
    and (if excess < 0 { after.reserve > before.reserve or after.reserve == full })
    and after.is_blown == (after.reserve == 0 or (before.is_blown and after.reserve < full / 4))
}

// Fatigue stays, and the harder the second, the more it adds.
spec fn has_tired(before: Legs, after: Legs, watts: Int) -> Bool {
  added = after.fatigue - before.fatigue
  added >= 0
    and (if 2 * watts >= before.threshold() { added >= 21 })
    and (if watts >= before.threshold() { added >= 170 })
    and (if watts >= 2 * before.threshold() { added >= 1360 })
}

// Fuel only comes from a gel that was eaten, over 400 seconds, and hard riding always burns some.
spec fn has_burned_fuel(before: Legs, after: Legs, watts: Int) -> Bool {
  digested = min(before.undigested, 500)
  burned = before.fuel + digested - after.fuel
  after.gels == before.gels
    and after.undigested == before.undigested - digested
    and after.seconds_of_eating == max(before.seconds_of_eating - 1, 0)
    and burned >= 0
    and (if after.fuel > 0 and 2 * watts >= before.threshold() { burned >= 72 })
    and (if after.fuel > 0 and watts >= before.threshold() { burned >= 290 })
}

// A gel goes from the pocket to an empty stomach, and takes 20 seconds to eat. It's only fuel, and
// gives back neither the reserve nor the day's freshness.
pub spec fn has_eaten(before: Legs, after: Legs) -> Bool {
  before.undigested == 0
    and after.gels == before.gels - 1
    and after.undigested == 200_000
    and after.seconds_of_eating == 20
    and after.physique == before.physique
    and after.reserve == before.reserve
    and after.is_blown == before.is_blown
    and after.fatigue == before.fatigue
    and after.fuel == before.fuel
}
