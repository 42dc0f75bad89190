// Cooks it until it bursts, with a stir at each of these times, and notes each change with its
// time.
fn life_story(take dumpling: Dumpling, heat: Heat, stirs: [Int] = []) -> List<Text> {
  var story = List<Text>(), time = 0
  while dumpling.stage != :burst {
    before = dumpling.stage
    if stirs.has(time) { dumpling.stir() }
    dumpling.cook(50, heat)
    time += 50
    if dumpling.stage == before { continue }
    morsel = dumpling.morsel()
    showing = if dumpling.is_up() { " {morsel.face}{"*".repeat(morsel.stars)}" } else { "" }
    story.push("{time} {dumpling.stage.name}{showing}")
  }

  story
}

test "a dumpling returns rerolled and with another star, until it splits and bursts" {
  expect life_story(Dumpling([4, 1, 6]), :boil) == [
    "1400 afloat 4*", "5600 under", "7000 afloat 1**", "11200 under", "12600 afloat 6***",
    "14000 split 6***", "17000 burst",
  ]
}

test "the seam shows for two seconds at any heat and frame rate" (
  seed: Int,
  heat: Heat,
  steps: List<Step>,
) {
  var rng = random.new(seed)
  var dumpling = Dumpling.rolled(edit rng), seam_shown = 0
  loop {
    for step in steps + [16] {
      if dumpling.stage == :split { seam_shown += step }
      dumpling.cook(step, heat)
      if dumpling.stage == :burst {
        expect seam_shown >= 2000
        return
      }
    }
  }
}

test "a stir is an early dive, and leaves one that's under alone" {
  expect life_story(Dumpling([4, 1, 6]), :boil, stirs: [500, 2000, 2500]) == [
    "1400 afloat 4*", "2050 under", "3400 afloat 1**", "7600 under", "9000 afloat 6***",
    "10400 split 6***", "13400 burst",
  ]
}

test "a stir overcooks one that has had its last dive, and a later stir buys it no time" {
  // Left alone, it comes up for the last time at 17,700, splits at 19,700 and bursts at 24,200.
  (stirs, split, burst): (List<Int>, Int, Int) = each(
    ([17_650], 19_700, 24_200),
    ([17_700], 17_750, 20_150),
    ([17_700, 17_750, 20_100], 17_750, 20_150),
    ([19_700], 19_700, 22_100),
    ([21_000], 19_700, 23_400),
    ([23_000], 19_700, 24_200),
  )
  expect life_story(Dumpling([4, 1, 6]), :simmer, stirs: stirs)[4..]
    == ["17700 afloat 6***", "{split} split 6***", "{burst} burst"]
}

test "however it's stirred, it shows each roll in turn, warns, and bursts in good time" (
  rolls: Rolls,
  heat: Heat,
  quiet_frames: u8,
  frames: List<Frame>,
) {
  var dumpling = Dumpling(rolls), shown = List<Morsel>(), seam_shown = 0, time = 0
  var unstirred = copy dumpling, overcooked_at: Int? = none
  quiet = List.filled(Int(quiet_frames) + 1, Frame { is_stirred: false, step: 49 })
  loop {
    for frame in quiet + frames {
      if frame.is_stirred {
        is_last_rise = dumpling.is_up() and dumpling.stars == rolls.size
        if is_last_rise and overcooked_at is none {
          (overcooked_at, unstirred) = (time, copy dumpling)
        }

        dumpling.stir()
      }

      if dumpling.stage == :split { seam_shown += frame.step }
      dumpling.cook(frame.step, heat)
      unstirred.cook(frame.step, heat)
      time += frame.step
      if dumpling.is_up() and shown.last() != dumpling.morsel() { shown.push(dumpling.morsel()) }
      if overcooked_at is some(stirred) { expect time - stirred <= 2500 }
      if dumpling.stage == :burst {
        expect seam_shown >= 2000
        expect shown == List.filled_by(rolls.size, i => Morsel { face: rolls[i], stars: i + 1 })
        return
      }

      expect unstirred.stage != :burst
    }
  }
}

test "every number and every strength of skin comes up about as often" {
  var rng = random.new(1)
  dumplings = List.filled_by(1200, _ => Dumpling.rolled(edit rng))
  for face in 1..=6 {
    expect 160 <= dumplings.count(dumpling => dumpling.morsel().face == face) <= 240
  }

  for rises in 3..=5 {
    expect 350 <= dumplings.count(dumpling => dumpling.rolls.size == rises) <= 450
  }
}
