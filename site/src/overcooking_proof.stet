// The proof that an overcooked dumpling bursts in time. The game never runs any of this.
part of dumpling

pub data Frame { is_stirred: Bool, step: Step }

// Two copies of a dumpling that has had its last dive go through the same frames. One is stirred,
// and perhaps stirred again, and the other is left alone.
pub fn stirred_and_unstirred(last: Dumpling, heat: Heat, frames: [Frame]) -> (Stage, Stage) {
  require last.is_up() and last.stars == last.rolls.size

  // The stirred one has burst once 2.5 seconds have passed, and no later than the other.
  claim if frames.sum(frame => frame.step) >= 2500 { result.0 == :burst }
  claim if result.1 == :burst { result.0 == :burst }

  var stirred = copy last, unstirred = copy last
  stirred.stir()
  for i, frame in frames {
    invariant stirred.is_ahead_of(unstirred, frames[..i].sum(it => it.step))

    if frame.is_stirred { stirred.stir() }
    stirred.cook(frame.step, heat)
    unstirred.cook(frame.step, heat)
  }

  (stirred.stage, unstirred.stage)
}

// This long after its stir, it's on course to burst in time, and is no further from it than its
// copy.
spec fn Dumpling.is_ahead_of(self, unstirred: Dumpling, time: Int) -> Bool {
  if @stage == :burst { return true }
  @is_overcooked
    and unstirred.stars == unstirred.rolls.size
    and unstirred.time_overcooked <= @time_overcooked
    and match @stage {
      :afloat => time == 0 and unstirred.stage == :afloat
      else => time + max(overcooked_fuse - @time_overcooked, 0) <= overcooked_fuse + longest_step
        and (unstirred.stage == :afloat
          or (unstirred.stage == :split and unstirred.time_in_stage <= @time_in_stage))
    }
}
