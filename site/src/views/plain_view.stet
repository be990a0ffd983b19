// The picture of the plain.
import browser
import ../advice
import ../art/scene { Scene }
import ../art/stage { Point }
import ../game
import ../gaze
import ../rules/water { WaterPoint }

fn animate(canvas: HTMLCanvasElement) {
  var picture = Scene.on(canvas) else return
  picture.draw(game.now, gaze.place, gaze.mapped, 0.0)
  var last_frame = await Window.next_frame()
  loop {
    frame = await Window.next_frame()

    // A hidden tab gets no frames, so the gap can be long.
    picture.draw(game.now, gaze.place, gaze.mapped, min(frame - last_frame, 500.0) / 1000.0)
    last_frame = frame
  }
}

fn look_under(pointer: PointerEvent) {
  scale = stage.width / pointer.width
  gaze.look_at(stage.place_at(Point { x: pointer.x * scale, y: pointer.y * scale }))
}

pub view PlainView() {
  live advised = advice.advise(game.now).point()

  <div class="stage" class.mapped={gaze.mapped is not none}>
    <canvas
      id="plain"
      role="img"
      aria-label="The plain. The arrow keys read its pastures."
      tabindex="0"
      on.mount={await animate(element)}
      on.pointerdown={look_under(event)}
      on.pointermove={look_under(event)}
      on.pointerleave={if not event.touch { gaze.look_at(none) }}
      on.blur={gaze.look_at(none)}
      on.keydown.left.prevent={gaze.shift(:west)}
      on.keydown.right.prevent={gaze.shift(:east)}
      on.keydown.up.prevent={gaze.shift(:north)}
      on.keydown.down.prevent={gaze.shift(:south)}
    ></canvas>
    <p class="hint">"The arrow keys read the pastures."</p>
    for point in WaterPoint.all {
      <WaterButton point={point} is_advised={@advised == point}/>
    }
  </div>
}

// A real button lies over each pool, so that a keyboard or a screen reader can work it too.
view WaterButton(point: WaterPoint, is_advised: Bool) {
  center = stage.project(point.spot())

  <button
    class="plain pool"
    class.advised={is_advised}
    style.left="{100.0 * center.x / stage.width}%"
    style.top="{100.0 * center.y / stage.height}%"
    aria-label={point.title}
    aria-pressed={game.now.water.open.has(point)}
    on.click={game.toggle(point)}
  >
    <span>{point.title}</span>
  </button>
}
