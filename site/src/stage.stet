// The canvas, and the loop that runs the game.
import browser
import ./dumpling { longest_step }
import ./game
import ./paint/scene

pub view Stage() {
  <div class="stage">
    <canvas
      role="img"
      aria-label="A pot of boiling dumplings"
      on.mount={await run(element)}
    ></canvas>
  </div>
}

// Every step is painted before anything else can happen, so the game is never ahead of its picture.
fn run(canvas: HTMLCanvasElement) {
  pen = canvas.get_context("2d") else return
  var last_frame = (await Window.next_frame()).round()
  loop {
    now = (await Window.next_frame()).round()
    game.advance((now - last_frame).to_int_clamped(0, longest_step))
    last_frame = now
    match_screen(canvas)
    scene.paint(pen, game.layout, game.meal, now / 1000.0)
  }
}

// Gives the canvas one pixel for each of the screen's, up to the point where more wouldn't show.
fn match_screen(canvas: HTMLCanvasElement) {
  density = min(window.device_pixel_ratio, 2.0)
  width = (F64(canvas.client_width) * density).to_int_clamped(1, 8192)
  height = (F64(canvas.client_height) * density).to_int_clamped(1, 8192)
  if canvas.width != width or canvas.height != height {
    canvas.width = width
    canvas.height = height
  }
}
