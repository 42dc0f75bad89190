import math { tau }
import test_tabs { TestColor, css, wait }
import ./dumpling { Heat }
import ./meal { Meal }
import ./paint/tableware
import ./player { Player, Score, first_split, sit_down, welcome_time }
import ./pot { Floater }
import ./vector { Vector, polar, xy }
import ./words

with test_tabs

// Whether the canvas has the red of the filling along the top of this dumpling.
fn shows_seam(player: Player, floater: Floater) -> Bool {
  color = player.color_at(floater.position + xy(0.0, -22.0))
  color.r > 200 and color.g < 70 and color.b < 70
}

fn find(player: Player, id: Int) -> Floater? {
  player.twin.pot.floaters.first_where(it => it.id == id)
}

// Counts the patches of gold along a dumpling's sash.
fn drawn_stars(player: Player, at: Vector, scale: F64) -> Int {
  var stars = 0, was_gold = false
  for x in -30..=30 {
    is_gold = player.rgb_at(at + xy(F64(x), 30.0) * scale) == 0xffd84a
    if is_gold and not was_gold { stars += 1 }
    was_gold = is_gold
  }

  stars
}

// The number and the stars that the canvas shows there, as in "4***".
fn drawn_dumpling(player: Player, at: Vector, scale: F64 = 1.0) -> Text {
  face = player.drawn_face(at) else return "nothing"
  "{face}{"*".repeat(drawn_stars(player, at, scale))}"
}

test "each dumpling that's up is drawn with its own number, and one that's under has none" {
  set_time_limit(5m)
  var player = sit_down()
  player.boil(80)
  for floater in player.twin.pot.floaters {
    dumpling = floater.dumpling
    expected: Int? = if dumpling.is_up() { dumpling.morsel().face } else { none }
    expect player.drawn_face(floater.position) == expected
  }
}

test "a dumpling is drawn with its own stars in the pot, in the ladle and in a bowl" {
  set_time_limit(5m)
  var player = sit_down(heat: :furious)
  player.boil(345)
  player.use_fine_screen()
  (afloat, split) = ([8, 14, 19, 20, 23], [4, 18])
  chosen = (afloat[..] + split).filter_map(id => find(player, id))
  expect chosen.map(it => it.dumpling.stars) == [5, 4, 3, 2, 1, 5, 3]
  expect chosen.map(it => drawn_dumpling(player, it.position))
    == ["1*****", "4****", "4***", "1**", "6*", "3*****", "5***"]

  player.scoop_at(xy(190.0, -95.0))
  expect player.twin.ladle.map(it => (it.face, it.stars)) == [(5, 4), (4, 3)]
  player.tab.hover(css("#fox"))
  player.boil(10)
  ladle = player.layout.ladle_rest(:fox) - player.layout.pot()
  expect [-37.0, 37.0].map(y => drawn_dumpling(player, ladle + xy(0.0, y))) == ["5****", "4***"]

  player.tip(:fox)
  player.boil(10)
  bowl = player.layout.bowl(:fox) - player.layout.pot()
  expect [0, 1, 2].map(i => drawn_dumpling(player, bowl + tableware.spot(i), scale: 0.78))
    == ["5****", "4***", "nothing"]
}

test "the canvas shows a split seam in every frame until the burst, even under the ladle's rim" {
  set_time_limit(5m)
  var player = sit_down(), frames_with_seam = 0
  player.boil(270)
  expect first_split(player.twin) is none
  while first_split(player.twin) is none { player.boil(1) }
  for floater in player.twin.pot.floaters {
    if floater.dumpling.stage == :afloat { expect not shows_seam(player, floater) }
  }

  doomed = first_split(player.twin) else panic("one has just split")
  player.point_at(doomed.position + xy(0.0, 58.0))
  while find(player, doomed.id) is some(floater) {
    expect shows_seam(player, floater)
    expect player.scoreboard() == Score { points: 0, left: 96, burst: 0 }
    frames_with_seam += 1
    player.boil(1)
  }

  expect frames_with_seam == 60
  expect player.scoreboard() == Score { points: 0, left: 95, burst: 1 }
}

test "a seam shows though another split dumpling is shoved over it" {
  set_time_limit(5m)
  var player = sit_down(heat: :furious, seed: 229)
  player.boil(336)
  crowded = find(player, 12) else panic("it's still in the pot")
  expect crowded.dumpling.stage == :split
  expect shows_seam(player, crowded)
}

// The split dumplings that have a neighbor pressed against them.
fn crowded_splits(meal: Meal) -> List<Floater> {
  up = meal.pot.floaters.filter(it => it.dumpling.is_up())
  up.filter(
    floater => floater.dumpling.stage == :split and up.any(other => {
      other.id != floater.id and other.position.distance_to(floater.position) < 68.0
    })
  )
}

// In pots 185 and 229, split dumplings jostle each other early on. This stops after 450 frames,
// since the currents magnify any rounding, and in a minute the twin has drifted from the page.
test "the canvas shows every seam that's in a crowd" {
  set_time_limit(10m)
  var player = sit_down(heat: :furious, seed: each(185, 229, 1, 2)), seams_seen = 0
  player.boil(150)
  for _ in 0..300 {
    player.boil(1)
    for floater in crowded_splits(player.twin) {
      expect shows_seam(player, floater)
      seams_seen += 1
    }
  }

  expect seams_seen > 0
}

// However long a frame takes, the game moves on by at most 50 milliseconds.
fn pass_frame(edit player: Player, milliseconds: Int) {
  wait(Duration.from_ms(milliseconds))
  _ = player.twin.advance(min(milliseconds, 50), none)
}

// Watches the first dumpling to split, in frames of this length, from just before its seam opens
// until the page counts a burst. Returns how many frames showed the seam, which all of them must.
fn frames_of_warning(edit player: Player, frame_ms: Int) -> Int {
  (frames, ahead) = player.look_ahead(meal => first_split(meal) is not none)
  doomed = first_split(ahead) else panic("one has just split")
  player.boil(frames - 1)
  expect not shows_seam(player, doomed)

  // The tab's frames keep a beat from when it opened, and a wait that ends off it splits one in
  // two.
  open_ms = welcome_time.ms() + 50 * (frames - 1)
  player.tab.set_frame_rate(1000 / frame_ms)
  pass_frame(edit player, frame_ms - open_ms % frame_ms)
  while first_split(player.twin) is none { pass_frame(edit player, frame_ms) }

  var frames_with_seam = 0
  while player.scoreboard() == Score { points: 0, left: 96, burst: 0 } {
    expect shows_seam(player, find(player, doomed.id) else panic("it should have burst by now"))
    frames_with_seam += 1
    pass_frame(edit player, frame_ms)
  }

  expect player.scoreboard() == Score { points: 0, left: 95, burst: 1 }
  frames_with_seam
}

test "with reduced motion, the seam still shows for two seconds at the highest heat" {
  set_time_limit(5m)
  var player = sit_down(layout: :portrait, heat: :furious)
  player.tab.set_reduced_motion(true)
  expect frames_of_warning(edit player, 50) == 40
}

test "frames that take a second each skip none of the seam's warning" {
  set_time_limit(5m)
  var player = sit_down(heat: :furious)
  expect frames_of_warning(edit player, 1000) == 40
}

test "a fast screen doesn't shorten the seam's warning" {
  set_time_limit(5m)
  var player = sit_down(layout: :portrait, heat: :furious)
  expect frames_of_warning(edit player, 10) == 200
}

// Stirs every dumpling as soon as it's up, until the frame in which the first seam splits.
fn overcook_one(edit player: Player) -> Floater {
  loop {
    player.boil(player.look_ahead(meal => meal.pot.floaters.any(it => it.dumpling.is_up())).0)
    player.stir()
    if first_split(player.twin) is some(doomed) { return doomed }
  }
}

// Whether the ring around a split dumpling is still alight, this share of the way round.
fn is_fuse_lit(player: Player, floater: Floater, share: F64) -> Bool {
  player.rgb_at(floater.position + polar(43.0, tau * (share - 0.25))) == 0xff5147
}

test "an overcooked dumpling shows its seam in every frame, and its ring runs out as it bursts" {
  set_time_limit(5m)
  (heat, frames) = each((Heat.simmer, 48), (Heat.furious, 40))
  var player = sit_down(heat: heat), frames_with_seam = 0
  doomed = overcook_one(edit player)
  while find(player, doomed.id) is some(floater) {
    expect shows_seam(player, floater)
      and player.scoreboard() == Score { points: 0, left: 96, burst: 0 }
    if frames - frames_with_seam == 10 {
      share = 500.0 / F64(heat.time_split)
      expect is_fuse_lit(player, floater, share - 0.03)
      expect not is_fuse_lit(player, floater, share + 0.03)
    }

    frames_with_seam += 1
    player.boil(1)
  }

  expect frames_with_seam == frames
  expect player.scoreboard() == Score { points: 0, left: 95, burst: 1 }
}

test "an overcooked dumpling can still be scooped, with all of its stars" {
  set_time_limit(5m)
  var player = sit_down()
  doomed = overcook_one(edit player)
  player.scoop_at(doomed.position)
  expect player.twin.ladle.has(doomed.dumpling.morsel())
  expect player.hint() == "Choose a bowl for {words.numbers(player.twin.ladle)}"
  player.boil(50)
  expect player.scoreboard().burst == 0
}

// A guest's head sways, and nothing else passes behind its ears.
fn foxs_ears(player: Player) -> List<TestColor> {
  head = player.layout.head(:fox) - player.layout.pot()
  List.filled_by(
    40,
    i => player.color_at(head + xy(10.0 + F64(i), -44.0) * player.layout.head_scale),
  )
}

test "reduced motion stills the scenery" {
  set_time_limit(3m)
  var player = sit_down()
  is_reduced = each(true, false)
  player.tab.set_reduced_motion(is_reduced)
  player.boil(1)
  before = foxs_ears(player)
  player.boil(20)
  expect (foxs_ears(player) == before) == is_reduced
}
