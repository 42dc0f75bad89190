// The meal that's being played, and everything that can be done to it.
import fnv
import router
import ./bowls { Guest }
import ./dumpling { Heat, Step }
import ./effects { Effects, Feast, Happening }
import ./layout { Layout }
import ./meal { Meal }
import ./orders
import ./records
import ./sound
import ./speaker
import ./vector { Vector }
import ./welcome_pot

pub type Phase = welcome | playing | paused | finished

pub var phase = Phase.welcome
pub var layout = window_layout()

// The seconds for which the pot has boiled, which the bubbles and the steam go by.
pub var time = 0.0

// These five belong to one meal, and `start` resets them all. Nothing cooks or shows them on the
// welcome card, which has a pot of its own, so the first meal here is only a stand-in.
pub var meal = Meal(0, :simmer)
pub var playing_out = Effects()
pub var is_new_best = false

// The last bowl that each guest has begun to eat, if that was since the last scoop.
pub var receipts = List<Feast>()

// A stir waits for the next frame, so that a release before then takes what's still seen to glow.
var is_stir_due = false

pub live can_stir = @phase == :playing and not @meal.is_over()

// However the player leaves a meal that's over, its score has been kept.
tested claim if @meal.is_over() { records.best(@meal.heat) >= @meal.bowls.points() }

fn window_layout() -> Layout {
  (width, height) = Window.size()
  Layout.for_window(width, height)
}

task follow_window {
  loop {
    await Window.wait_for(["resize"])
    @layout = window_layout()
  }
}

fn seed_for(name: Text) -> Int { name.to_int() else Int(fnv.hash_32(name.bytes)) }

// An address such as ?pot=42 always gives the same dumplings.
pub fn start(heat: Heat) {
  claim before Random.below(_) { router.query("pot") returned none }

  seed = router.query("pot").map(seed_for) else Random.below(1_000_000_000)
  speaker.wake()
  @phase = :playing
  @meal = Meal(seed, heat)
  @playing_out = Effects()
  @is_new_best = false
  @receipts.clear()
  @is_stir_due = false
}

pub fn pause() {
  if @phase == :playing { @phase = :paused }
}

pub fn resume() {
  if @phase == :paused { @phase = :playing }
}

pub fn leave() {
  @phase = :welcome
  welcome_pot.reset()
}

fn animate(take happening: Happening) {
  @playing_out.add(happening)
  begin_effects()
}

fn animate_bonus(before: Int) {
  change = @meal.bowls.orders.bonus - before
  if change != 0 { animate(:bonus_change(change)) }
}

// A bowl's fanfare and its receipt come when its turn does.
fn begin_effects() {
  while @playing_out.begin_next() is some(happening) {
    sound.play(happening)
    if happening is :feast(feast) {
      @receipts.retain(earlier => earlier.serving.guest != feast.serving.guest)
      @receipts.push(feast)
    }
  }
}

pub fn advance(step: Step, aim: Vector?) {
  if @phase == :paused { return }
  @time += F64(step) / 1000.0
  if @phase == :welcome { welcome_pot.advance(step) } else { advance_meal(step, aim) }
}

fn advance_meal(step: Step, aim: Vector?) {
  age_effects(step)
  stir_if_due()
  cook(step, aim)
  announce_changes(step)
  keep_record()
  finish_if_played_out()
}

fn age_effects(step: Step) {
  @playing_out.age(F64(step) / 1000.0)
  begin_effects()
}

fn stir_if_due() {
  claim if old @phase != :playing { Meal.stir never called }

  if @is_stir_due and @can_stir {
    @meal.stir()
    animate(:swirl)
  }

  @is_stir_due = false
}

fn cook(step: Step, aim: Vector?) {
  bonus_before = @meal.bowls.orders.bonus
  bursts = @meal.advance(step, aim)
  for burst in bursts { animate(:burst(burst.position)) }

  // The penalties come after all the bursts, so that they're painted over them.
  for earlier, burst in bursts {
    if orders.is_lowered_by_burst(bonus_before, earlier) { animate(:penalty(burst.position)) }
  }

  animate_bonus(bonus_before)
}

// A dumpling's clock is at zero in the frame in which it changes stage. It stays there through a
// frame in which no time passes, which would announce the same change again.
fn announce_changes(step: Step) {
  if step == 0 { return }
  for floater in @meal.pot.floaters {
    if floater.dumpling.time_in_stage == 0 { sound.announce(floater.dumpling) }
  }
}

// This doesn't wait for the tally, since the player may not.
fn keep_record() {
  if @meal.is_over() and records.enter(@meal.heat, @meal.bowls.points()) { @is_new_best = true }
}

// The tally waits for every effect, so the last bowl is eaten and the last burst fades.
fn finish_if_played_out() {
  if @meal.is_over() and @playing_out.is_empty() { @phase = :finished }
}

pub fn stir() {
  if @can_stir { @is_stir_due = true }
}

pub fn scoop() {
  if @phase != :playing { return }
  taken = @meal.pot.floaters.filter(floater => floater.is_highlighted)
  if taken.is_empty() { return }
  @meal.scoop()
  @receipts.clear()
  for floater in taken { animate(:splash(floater.position)) }
}

pub fn tip(guest: Guest) {
  if @phase != :playing or @meal.ladle.is_empty() { return }
  served_before = @meal.bowls.served.size
  bonus_before = @meal.bowls.orders.bonus
  @meal.tip(guest)
  keep_record()
  animate_bonus(bonus_before)
  filled = @meal.bowls.served[served_before..]
  if filled.is_empty() { animate(:pour(guest)) }
  for i, serving in filled {
    animate(:feast(Feast { serving, number: i + 1, out_of: filled.size }))
  }
}
