// Cooks it until it bursts, and notes each change with its time.
fn life_story(take dumpling: Dumpling, heat: Heat) -> List<Text> {
  var story = List<Text>(), time = 0
  while dumpling.stage != :burst {
    before = dumpling.stage
    dumpling.cook(50, heat)
    time += 50
    if dumpling.stage == before { continue }
    morsel = dumpling.morsel()
    showing = if dumpling.is_up() { " {morsel.face}{"*".repeat(morsel.stars)}" } else { "" }
    story.push("{time} {dumpling.stage.name}{showing}")
  }

  story
}

test "a dumpling returns rerolled and with another star, until it splits and bursts" {
  expect life_story(Dumpling([4, 1, 6]), :boil) == [
    "1400 afloat 4*", "5600 under", "7000 afloat 1**", "11200 under", "12600 afloat 6***",
    "14000 split 6***", "17000 burst",
  ]
}

test "the seam shows for two seconds at any heat and frame rate" (
  seed: Int,
  heat: Heat,
  steps: List<Step>,
) {
  var rng = random.new(seed)
  var dumpling = Dumpling.rolled(edit rng), seam_shown = 0
  loop {
    for step in steps + [16] {
      if dumpling.stage == :split { seam_shown += step }
      dumpling.cook(step, heat)
      if dumpling.stage == :burst {
        expect seam_shown >= 2000
        return
      }
    }
  }
}

test "every number and every strength of skin comes up about as often" {
  var rng = random.new(1)
  dumplings = List.filled_by(1200, _ => Dumpling.rolled(edit rng))
  for face in 1..=6 {
    expect 160 <= dumplings.count(dumpling => dumpling.morsel().face == face) <= 240
  }

  for rises in 3..=5 {
    expect 350 <= dumplings.count(dumpling => dumpling.rolls.size == rises) <= 450
  }
}
