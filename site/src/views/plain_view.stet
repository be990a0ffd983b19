// The picture of the plain.
import browser
import ../art/scene { Scene }
import ../art/stage
import ../game
import ../rules/water { WaterPoint }

fn animate(canvas: HTMLCanvasElement) {
  var picture = Scene.on(canvas) else return
  picture.draw(game.now, 0.0)
  var last_frame = await Window.next_frame()
  loop {
    frame = await Window.next_frame()

    // A hidden tab gets no frames, so the gap can be long.
    picture.draw(game.now, min(frame - last_frame, 500.0) / 1000.0)
    last_frame = frame
  }
}

pub view PlainView() {
  <div class="stage">
    <canvas id="plain" role="img" aria-label="The plain" on.mount={await animate(element)}></canvas>
    for point in WaterPoint.all { <WaterButton point={point}/> }
  </div>
}

// A real button lies over each pool, so that a keyboard or a screen reader can work it too.
view WaterButton(point: WaterPoint) {
  center = stage.project(point.spot())

  <button
    class="plain pool"
    style.left="{100.0 * center.x / stage.width}%"
    style.top="{100.0 * center.y / stage.height}%"
    aria-pressed={game.now.water.open.has(point)}
    on.click={game.toggle(point)}
  >
    <span>{point.title}</span>
  </button>
}
