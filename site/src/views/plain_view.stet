// The picture of the plain.
import browser
import ../art/scene { Scene }
import ../game

fn animate(canvas: HTMLCanvasElement) {
  var picture = Scene.on(canvas) else return
  picture.draw(game.now, 0.0)
  var last_frame = await Window.next_frame()
  loop {
    frame = await Window.next_frame()

    // A hidden tab gets no frames, so the gap can be long.
    picture.draw(game.now, min(frame - last_frame, 500.0) / 1000.0)
    last_frame = frame
  }
}

pub view PlainView() {
  <div class="stage">
    <canvas id="plain" role="img" aria-label="The plain" on.mount={await animate(element)}></canvas>
  </div>
}
