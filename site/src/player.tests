// Plays the page while keeping a twin of its meal, which tells a test where the dumplings are.
import fnv
import math { tau }
import test_tabs { BrowserTab, TestColor, css, open_blank_tab, wait }
import ./bowls { Guest }
import ./dumpling { Heat }
import ./layout { Layout }
import ./meal { Meal }
import ./pot { Floater }
import ./vector { Vector, polar, xy }

// After 80 frames, these places have 6, 6, 3 and 5, 2 and 6, 5, 2, with one star each.
pub const middle = xy(0.0, 0.0)
pub const lower_right = xy(160.0, 110.0)
pub const lower_left = xy(-90.0, 160.0)

// These fill a bowl, with two dumplings over. Panda pays 30 for it.
pub const opening_clusters = [middle, lower_right, lower_left]

pub const off_the_pot = xy(330.0, 330.0)

// How long a player looks at the welcome card.
pub const welcome_time = 100ms

pub data Player { tab: BrowserTab, twin: Meal, layout: Layout, scale: F64 }

table window_size(layout: Layout) -> (Int, Int) {
  :landscape => (900, 600)
  :panorama  => (800, 360)
  :portrait  => (390, 800)
}

// A word names the pot in place of the seed.
pub fn sit_down(
  layout: Layout = :landscape,
  heat: Heat = :boil,
  seed: Int = 7,
  word: Str? = none,
  has_touch_screen: Bool = false,
) -> Player {
  tab = open_blank_tab()
  if has_touch_screen { tab.add_touch_screen() }
  (name, twin) = match word {
    some(named) => ("{named}", Meal(Int(fnv.hash_32(named.bytes)), heat))
    none => ("{seed}", Meal(seed, heat))
  }

  tab.visit("/?pot={name}")
  (width, height) = window_size(layout)
  tab.resize(width, height)
  tab.set_frame_rate(20)
  wait(welcome_time)
  tab.click(css("#{heat.name}"))
  tab.click("Start cooking")
  scale = tab.bounding_box(css("#play")).width / layout.width
  Player { tab, twin, layout, scale }
}

// Four seconds into a meal on an upright phone.
pub fn pick_up_phone() -> Player {
  var player = sit_down(layout: :portrait, has_touch_screen: true)
  player.boil(80)
  player
}

// Small numbers and stars can't be read from a coarse screen.
pub fn Player.use_fine_screen(self) {
  (width, height) = window_size(@layout)
  @tab.resize(width, height, pixel_ratio: 2.0)
}

pub fn Player.boil(edit self, frames: Int) {
  wait(50ms * frames)
  for _ in 0..frames { _ = @twin.advance(50, none) }
}

// How many frames it will take for the meal to be ready, and the meal as it will be then.
pub fn Player.look_ahead(self, is_ready: fn(Meal) -> Bool, aim: Vector? = none) -> (Int, Meal) {
  var ahead = @twin, frames = 0
  while not is_ready(ahead) {
    if ahead.is_over() { panic("the meal ended before it was ready") }
    _ = ahead.advance(50, aim)
    frames += 1
  }

  (frames, ahead)
}

// Boils until the frame in which a seam first splits, and returns that dumpling.
pub fn Player.boil_until_split(edit self) -> Floater {
  @boil(@look_ahead(meal => first_split(meal) is not none).0)
  first_split(@twin) else panic("one has just split")
}

pub fn first_split(meal: Meal) -> Floater? {
  meal.pot.floaters.first_where(it => it.dumpling.stage == :split)
}

// The canvas's pixel for a point in the pot.
pub fn Player.pixel(self, point: Vector) -> Vector { (@layout.pot() + point) * @scale }

pub fn Player.point_at(self, point: Vector) {
  @tab.point_at(css("#play"), @pixel(point).x, @pixel(point).y)
}

pub fn Player.touch(self, point: Vector, finger: Int = 1) {
  @tab.finger_down(css("#play"), @pixel(point).x, @pixel(point).y, finger: finger)
}

pub fn Player.slide(self, point: Vector, finger: Int = 1) {
  @tab.finger_move(css("#play"), @pixel(point).x, @pixel(point).y, finger: finger)
}

pub fn Player.touch_middle_of(self, target: Str, finger: Int = 1) {
  box = @tab.bounding_box(target)
  @tab.finger_down(target, box.width / 2.0, box.height / 2.0, finger: finger)
}

pub fn Player.tap(self, target: Str, finger: Int = 1) {
  @touch_middle_of(target, finger: finger)
  @tab.finger_up(finger: finger)
}

pub fn Player.color_at(self, point: Vector) -> TestColor {
  @tab.color_at(css("#play"), @pixel(point).x, @pixel(point).y)
}

// The same color as 0xRRGGBB, to compare with one that's known exactly.
pub fn Player.rgb_at(self, point: Vector) -> Int {
  color = @color_at(point)
  color.r * 0x10000 + color.g * 0x100 + color.b
}

// Each number has its own ink, so this looks for one along a line through the dumpling's middle.
pub fn Player.drawn_face(self, at: Vector) -> Int? {
  inks = [0x2b2b33, 0x1663c7, 0x14803c, 0xc25200, 0x7d35c4, 0xd0164f]
  for x in -10..=10 {
    if inks.find(@rgb_at(at + xy(F64(x), 8.0))) is some(i) { return i + 1 }
  }

  none
}

pub fn Player.hint(self) -> Text { @tab.texts(css(".hint")).join("") }

// The numbers of the dumplings that have the highlight's color around them, on the canvas itself.
pub fn Player.glowing(self) -> List<Int> {
  @twin.pot.floaters
    .filter(floater => @own_edge(floater).any(point => is_mint(@color_at(point))))
    .map(floater => floater.dumpling.morsel().face)
    .sorted()
}

// Points around a dumpling that no neighbor's highlight could reach.
fn Player.own_edge(self, floater: Floater) -> List<Vector> {
  neighbors = @twin.pot.floaters.filter(it => it.id != floater.id and it.dumpling.is_up())
  List
    .filled_by(12, i => floater.position + polar(edge_radius(floater), F64(i) * tau / 12.0))
    .filter(point => neighbors.all(it => it.position.distance_to(point) > edge_radius(it) + 16.0))
}

// A split dumpling's highlight shows outside its fuse.
fn edge_radius(floater: Floater) -> F64 {
  if floater.dumpling.stage == :split { 50.0 } else { 40.0 }
}

// The highlight is darker where a dumpling's shadow falls on it.
fn is_mint(color: TestColor) -> Bool { color.r < 110 and color.g > 160 and color.b > 135 }

pub fn Player.scoop_at(edit self, point: Vector) {
  @point_at(point)
  @tab.pointer_down()
  wait(50ms)
  @tab.pointer_up()
  _ = @twin.advance(50, point)
  @twin.scoop()

  // The tab draws an extra frame after each step, in which the cook may top up the pot.
  _ = @twin.advance(0, none)
}

pub fn Player.stir(edit self) {
  @tab.press("s")
  @follow_stir()
}

// The page stirs in the extra frame that the tab draws after a step.
pub fn Player.follow_stir(edit self) {
  @twin.stir()
  _ = @twin.advance(0, none)
}

pub fn Player.tip(edit self, guest: Guest) {
  @tab.click(css("#{guest.name}"))
  @twin.tip(guest)
}

// The scoreboard, but for the bonus.
pub data Score { points: Int, left: Int, burst: Int }

pub fn Player.scoreboard(self) -> Score {
  shown = @tab.texts(css(".scoreboard > :not(.bonus) dd"))
  [points, left, burst] = shown.map(figure) else panic("the scoreboard has {shown.size} figures")
  Score { points, left, burst }
}

fn figure(shown: Text) -> Int {
  number = shown.replace(",", "").to_int() else panic("{shown} isn't a number")
  expect shown == number.with_commas()
  number
}

// The bonus, and how it has just changed, if it has.
pub fn Player.bonus(self) -> Text { @tab.texts(css(".bonus dd")).join(" ") }

// Each receipt that shows, with a slash between its lines.
pub fn Player.receipts(self) -> List<Text> {
  whole = @tab.texts(css(".receipt"))
  List.filled_by(whole.size, i => {
    lines = @tab.texts(css(".receipt:nth-child({i + 1}) :is(div, strong, li)"))
    expect lines.join(" ") == whole[i]
    lines.join(" / ")
  })
}

// Scoops the oldest dumpling that's up, with its neighbors. Returns false if none is up.
pub fn Player.serve_oldest(edit self, guest: Guest) -> Bool {
  position = @twin.pot.floaters.first_where(it => it.dumpling.is_up())?.position else return false
  @scoop_at(position)
  @tip(guest)
  true
}

// Serves each of these guests in turn.
pub fn Player.play_until_left(edit self, left: Int, guests: [Guest] = Guest.all) {
  var turn = 0
  while @twin.left_to_cook() > left {
    if @serve_oldest(guests[turn % guests.size]) { turn += 1 } else { @boil(45) }
  }
}

pub fn Player.let_the_rest_burst(edit self) {
  while not @twin.is_over() { @boil(20) }
  @boil(62)
}

// These pots both open with 6, 6, 3, 5, 2 for Panda, who orders three sixes. The third cluster is
// 6, 5, 2 in one, and 5, 2, 6 in the other.
pub const pot_with_six_first = 82006
pub const pot_with_six_last = 32193

// Scoops at each place in turn, which takes a frame, and tips that ladleful for the guest.
pub fn Player.serve_clusters(edit self, guest: Guest, places: [Vector]) {
  for place in places {
    @scoop_at(place)
    @tip(guest)
  }
}

// Gives the guest the five dumplings of the first two clusters, which takes 82 frames.
pub fn Player.serve_five(edit self, guest: Guest) {
  @boil(80)
  @serve_clusters(guest, [middle, lower_right])
}

// Panda has 6, 6, 6, 3, 1 and orders sixes, and then twos. The ladle has 2, 4, 4, 2, 3, 2, 2.
pub fn scoop_two_orders(layout: Layout) -> Player {
  var player = sit_down(layout: layout, seed: 258429)
  player.serve_five(:panda)
  player.boil(477)
  player.scoop_at(xy(76.0, -126.0))
  player
}
