import icons { Icon }
import widgets/tooltips
import ./game
import ./hand
import ./help { Help }
import ./meal { Meal }
import ./pause { Paused }
import ./sound
import ./speaker { Speaker, WebAudio }
import ./stage { Stage }
import ./tally { Tally }
import ./taps
import ./welcome_pot
import ./words

// Only the frame loop cooks the meal or marks its dumplings, and it paints each step that it takes.
// So no handler can change what glows. The welcome card's pot is cooked ahead, and is never played.
claim never uses Meal.advance except [stage.run, welcome_pot.well_under_way]

// A stir takes marks away, so it's left to the frame loop too.
claim never uses Meal.stir except [stage.run]

// Even within the frame loop, every stir goes through stir_if_due. So its claim, that the pot is
// stirred only in play, covers them all.
claim never uses Meal.stir except [game.stir_if_due]

// Only letting go of the ladle scoops. The page tests check which events let go of it.
claim never uses Meal.scoop except [hand.release, hand.release_space]

// No sound starts while the sound is off. package.stet leaves no other way to make one.
claim before Speaker.start(_) { sound.is_on }

with Speaker = WebAudio {}

var is_help_open = false

live points = game.meal.bowls.points()
live bonus = game.meal.bowls.orders.bonus
live bonus_change = latest_bonus_change()
live left_to_cook = game.meal.left_to_cook()
live burst_skins = game.meal.burst_skins
live hint = describe_next_move()

fn open_help() {
  @is_help_open = true
  game.pause()
}

fn close_help() {
  @is_help_open = false
  game.resume()
}

view Page() {
  <main class="light {game.layout.name}" class.meal={game.phase != :welcome}>
    <header>
      <h1>"Dumpling Pot Dice"</h1>
      if game.phase != :welcome { <Scoreboard/> }
      <Toolbar/>
    </header>
    <div class="tabletop"><Stage/></div>
    <p class="hint">{@hint}</p>
    if @is_help_open { <Help on.close={close_help()}/> } else if game.phase == :paused { <Paused/> }
    if game.phase == :finished { <Tally finished={game.meal}/> }
    <tooltips.Tooltips/>
  </main>
}

view Toolbar() {
  <div class="toolbar">
    if game.phase != :welcome {
      <Tool label="Pause" on.click={game.pause()}><Icon name={icons.pause}/></Tool>
    }
    <Tool label={if sound.is_on { "Mute" } else { "Unmute" }} on.click={sound.toggle()}>
      <Icon name={if sound.is_on { icons.volume_2 } else { icons.volume_x }}/>
    </Tool>
    <Tool label="How to play" on.click={open_help()}>
      <Icon name={icons.circle_question_mark}/>
    </Tool>
  </div>
}

view Tool(label: Str, children: view(), ...button) {
  <button class="ghost icon" aria-label={label} data-tip={label} ...>children()</button>
}

view Scoreboard() {
  <dl class="scoreboard">
    <div class="points"><dt>"Points"</dt><dd>{@points.with_commas()}</dd></div>
    <div class="bonus" class.risen={@bonus_change > 0} class.fallen={@bonus_change < 0}>
      <dt>"Bonus"</dt>
      <dd key={@bonus}>{@bonus}</dd>
      if @bonus_change > 0 { <dd class="change">"▲ +{@bonus_change}"</dd> }
      if @bonus_change < 0 { <dd class="change">"▼ −{-@bonus_change}"</dd> }
    </div>
    <div><dt>"Left"</dt><dd>{@left_to_cook}</dd></div>
    <div><dt>"Burst"</dt><dd>{@burst_skins}</dd></div>
  </dl>
}

// This is 0 unless the bonus has only just changed.
fn latest_bonus_change() -> Int {
  for effect in reverse game.playing_out.showing {
    if effect.happening is :bonus_change(change) { return change }
  }

  0
}

fn describe_next_move() -> Text {
  if game.phase != :playing { return "" }
  (held, beneath) = (game.meal.ladle, game.meal.pot.highlighted())
  if not held.is_empty() { return "Choose a bowl for {words.numbers(held)}" }
  if game.meal.is_over() { return "That was the last one!" }
  if beneath.is_empty() { return "Move the ladle over some dumplings" }
  verb = if hand.is_dipped { "Let go" } else { "Press and let go" }
  "{verb} to scoop {words.numbers(beneath)}"
}
