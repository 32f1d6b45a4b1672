// The canvas, and the loop that runs the game and paints it.
import browser
import page
import ./game
import ./paint/camera { Camera }
import ./paint/scene
import ./ticker

// After a longer gap between frames, the game slows down rather than jumping ahead.
const longest_frame_ms = 200.0

pub view Stage() {
  <canvas role="img" aria-label="The trail" on.mount={await animate(element)}></canvas>
}

fn animate(canvas: HTMLCanvasElement) {
  pen = canvas.get_context("2d") else return
  var last_frame = await Window.next_frame()
  var closeness = 0.0
  loop {
    now = await Window.next_frame()
    seconds = min(now - last_frame, longest_frame_ms) / 1000.0
    last_frame = now
    game.advance(seconds)
    (width, height) = fit_to_screen(canvas, pen)
    if width == 0.0 or height == 0.0 { continue }
    closeness += (wanted_closeness() - closeness) * 1.5 * seconds
    scene.draw(
      pen,
      Camera { width, height, closeness, headroom: headroom() },
      game.ride,
      ticker.part_tick,
    )
  }
}

// The style sheet makes the top bar as deep as the room that the lamps have to keep out of.
fn headroom() -> F64 {
  page.rect(".top-bar").map(bar => bar.y + bar.height) else 0.0
}

// The camera closes in as the two horses come level.
fn wanted_closeness() -> F64 {
  fresh = game.ride.fresh else return 0.0
  apart = camera.meters((fresh.horse.along - game.ride.mount.along).abs())
  ((7.0 - apart) / 4.0).clamp(0.0, 1.0)
}

// Gives the canvas as many pixels as the screen has under it, and returns its size in CSS pixels.
fn fit_to_screen(canvas: HTMLCanvasElement, pen: CanvasRenderingContext2D) -> (F64, F64) {
  (width, height) = (F64(canvas.client_width), F64(canvas.client_height))
  ratio = min(window.device_pixel_ratio, 2.0)
  (columns, rows) = ((width * ratio).to_int_clamped(), (height * ratio).to_int_clamped())
  if canvas.width != columns or canvas.height != rows {
    canvas.width = columns
    canvas.height = rows
  }

  pen.set_transform(ratio, 0, 0, ratio, 0, 0)
  (width, height)
}
