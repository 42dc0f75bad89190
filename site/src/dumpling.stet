// One dumpling's life in the pot. It rises and sinks a few times, then splits, and then bursts.
import random { Rng }
import ./combinations { Face, Morsel, Stars }

part overcooking_proof

// The game moves on by at most this many milliseconds between two pictures, so a slow device or a
// hidden tab can't skip a warning.
pub const longest_step = 50
pub type Step = Int where 0 <= it <= longest_step

// The times are in milliseconds. The last is how long an order stays open.
pub table Heat | label: Str | time_under: Int | time_afloat: Int | time_split: Int
    | time_open: Int {
  simmer  | "Simmer"  | 1900 | 6000 | 4500 | 45_000
  boil    | "Boil"    | 1400 | 4200 | 3000 | 30_000
  furious | "Furious" | 1000 | 2700 | 2000 | 20_000
}

// On its last rise, a dumpling's seam splits a third of the way through the usual time afloat.
fn Heat.time_before_split(self) -> Int { @time_afloat / 3 }

// A stir leaves an overcooked dumpling 2.5 seconds at most. That includes the step in which its
// seam splits, and the one in which it bursts.
const overcooked_fuse = 2500 - 2 * longest_step

pub type Stage = under | afloat | split | burst

// The number that a dumpling will show each time that it surfaces. Its skin gives way on the last.
pub type Rolls = List<Face> where 3 <= it.size <= 5

pub type Dumpling {
  rolls: Rolls,
  pub readonly stars: Stars = 1,
  pub readonly stage: Stage = :under,
  pub readonly time_in_stage: Int = 0,
  // A stir has caught it after its last dive.
  is_overcooked: Bool = false,
  // How long it has been both overcooked and split.
  time_overcooked: Int = 0,
}
  claim @stars <= @rolls.size
  // The help promises that one with fewer than three stars is safe to leave.
  claim @stage != :split or @stars >= 3
  claim @stage != :split or @stars == @rolls.size
  claim @time_in_stage >= 0
  // Only one that has had its last dive is overcooked.
  claim if @is_overcooked { @stage != :under and @stars == @rolls.size }
  // That time is part of the time for which its seam has shown, so the seam gives a full warning.
  claim if @is_overcooked and @stage == :split { 0 <= @time_overcooked <= @time_in_stage }
  claim if not @is_overcooked or @stage == :afloat { @time_overcooked == 0 }

pub fn Dumpling.new(take rolls: Rolls) -> Dumpling { Dumpling { rolls } }

pub fn Dumpling.rolled(edit rng: Rng) -> Dumpling {
  Dumpling(List.filled_by(rng.between(3, 5), _ => rng.between(1, 6)))
}

pub fn Dumpling.morsel(self) -> Morsel {
  // The claims about scooping call this too, so they wouldn't notice if it lost a star.
  claim result.stars == @stars
  claim result.face == @rolls[@stars - 1]

  Morsel { face: @rolls[@stars - 1], stars: @stars }
}

pub fn Dumpling.is_up(self) -> Bool { @stage is :afloat | :split }

// The time until a split dumpling bursts. Overcooking can only shorten it.
pub fn Dumpling.fuse_left(self, heat: Heat) -> Int {
  usual = heat.time_split - @time_in_stage
  if @is_overcooked { min(usual, overcooked_fuse - @time_overcooked) } else { usual }
}

// It has been at the surface with a split seam for two seconds, or will have after this step.
pub spec fn Dumpling.has_warned(self, step: Step) -> Bool {
  @stage == :split and @time_in_stage + step >= 2000
}

// This is the dumpling from `before`, just one step later.
pub spec fn Dumpling.follows(self, before: Dumpling, step: Step) -> Bool {
  // The clock that has_warned reads starts at zero, and runs no faster than the game.
  is_clock_honest = @time_in_stage
    == if @stage == before.stage { before.time_in_stage + step } else { 0 }

  // It keeps its number while it's up, and comes back with one more star.
  has_dived = before.stage == :afloat and @stage == :under
  is_worth_right = if has_dived { @stars == before.stars + 1 } else { @morsel() == before.morsel() }
  is_seam_kept = before.stage != :split or @stage is :split | :burst
  is_clock_honest and is_worth_right and is_seam_kept
}

pub fn Dumpling.cook(edit self, step: Step, heat: Heat) {
  claim if @stage == :burst { old @stage == :burst or (old self).has_warned(step) }
  claim @follows(old self, step)
  claim @rolls == old @rolls

  @time_in_stage += step
  if @is_overcooked and @stage == :split { @time_overcooked += step }
  is_last_rise = @stars == @rolls.size
  match @stage {
    :under if @time_in_stage >= heat.time_under => @stage = :afloat
    :afloat if @is_overcooked => @stage = :split
    :afloat if is_last_rise and @time_in_stage >= heat.time_before_split() => @stage = :split
    :afloat if @time_in_stage >= heat.time_afloat => @dive()
    :split if @fuse_left(heat) <= 0 => @stage = :burst
    else => return
  }

  @time_in_stage = 0
}

fn Dumpling.dive(edit self) {
  require @stars < @rolls.size

  @stage = :under
  @stars += 1
  @time_in_stage = 0
}

// This is the dumpling from `before`, just after a stir.
pub spec fn Dumpling.follows_stirring(self, before: Dumpling) -> Bool {
  if before.stage == :afloat and before.stars < before.rolls.size {
    // It's just as an ordinary dive leaves it.
    identical(self, Dumpling { rolls: before.rolls, stars: before.stars + 1 })
  } else if before.stage is :afloat | :split {
    // It's overcooked, and if it already was, it gains no time.
    identical(self, Dumpling { ..before, is_overcooked: true })
  } else {
    identical(self, before)
  }
}

// An overcooked one splits in its next step and not here, so that its warning is timed from the
// first frame that shows it.
pub fn Dumpling.stir(edit self) {
  claim @follows_stirring(old self)

  // It can't burst a dumpling, hide a seam, or move on the clock that times a seam's warning.
  claim @follows(old self, 0) and (@stage == :burst) == (old @stage == :burst)

  if not @is_up() { return }
  if @stars < @rolls.size { @dive() } else { @is_overcooked = true }
}
