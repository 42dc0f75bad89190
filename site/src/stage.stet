// The canvas, and the loop that runs the game.
import browser
import ./aim
import ./bowls { Guest }
import ./drawn_ladle
import ./dumpling { longest_step }
import ./effects { Effects }
import ./game
import ./hand
import ./keyboard
import ./paint/scene { Scene }
import ./seats { Receipt, Seat }
import ./stir { StirButton }
import ./welcome { Welcome }
import ./welcome_pot

live is_table_laid = game.phase != :welcome

pub view Stage() {
  <div class="stage">
    <canvas
      key="{game.layout.name} {@is_table_laid}"
      aria-hidden="true"
      on.mount={keep_backdrop(element)}
    ></canvas>
    <canvas
      id="play"
      role="img"
      aria-label="A pot of boiling dumplings"
      on.mount={await run(element)}
      on.pointerdown={hand.press(event)}
      on.pointermove={hand.move(event)}
      on.pointerup={hand.release(event)}
      on.pointercancel={hand.cancel(event)}
      on.contextmenu={event.prevent_default()}
      on.pointerleave={hand.leave(event)}
    ></canvas>
    if not @is_table_laid {
      <Welcome/>
    } else {
      <StirButton/>
      for guest in Guest.all { <Seat guest={guest}/> }
      <div role="status">
        for feast in game.receipts key feast { <Receipt feast={feast}/> }
      </div>
    }
  </div>
}

// A canvas is wiped when it's resized, and when the browser restarts its graphics.
fn keep_backdrop(canvas: HTMLCanvasElement) {
  ResizeObserver(_ => paint_backdrop(canvas)).observe(canvas)
  canvas.on_contextrestored(_ => paint_backdrop(canvas))
}

fn paint_backdrop(canvas: HTMLCanvasElement) {
  pen = canvas.get_context("2d") else return
  match_screen(canvas)
  scene.paint_backdrop(pen, game.layout, @is_table_laid)
}

// Every step is painted before anything else can happen, so the game is never ahead of its picture.
fn run(canvas: HTMLCanvasElement) {
  pen = canvas.get_context("2d") else return
  var last_frame = (await Window.next_frame()).round()
  loop {
    now = (await Window.next_frame()).round()
    step = (now - last_frame).to_int_clamped(0, longest_step)
    last_frame = now
    keyboard.steer(step)
    drawn_ladle.advance(step)
    game.advance(step, aim.point)
    match_screen(canvas)
    if @is_table_laid {
      scene_with(game.playing_out).paint(pen, game.meal)
    } else {
      scene_with(welcome_pot.playing_out).paint(pen, welcome_pot.meal)
    }
  }
}

fn scene_with(playing_out: Effects) -> Scene {
  // Stopping the scene's clock stills the bubbles, the steam and the trembling.
  is_calm = Window.matches_media("(prefers-reduced-motion: reduce)")
  Scene {
    layout: game.layout,
    time: if is_calm { 1.0 } else { game.time },
    is_table_laid: @is_table_laid,
    ladle_at: drawn_ladle.position,
    is_dipped: hand.is_dipped,
    offered_to: hand.offered_to,
    effects: playing_out.showing,
  }
}

// Gives the canvas one pixel for each of the screen's, up to the point where more wouldn't show.
fn match_screen(canvas: HTMLCanvasElement) {
  density = min(window.device_pixel_ratio, 2.0)
  width = (F64(canvas.client_width) * density).to_int_clamped(1, 8192)
  height = (F64(canvas.client_height) * density).to_int_clamped(1, 8192)
  if canvas.width != width or canvas.height != height {
    canvas.width = width
    canvas.height = height
  }
}
