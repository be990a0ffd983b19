// When the browser's graphics restart, each canvas comes back blank, and its pen forgets its
// settings. There are two ways to recover, since there are two kinds of picture.
//
// A still one, such as a card's or a portrait, has one canvas and nothing else to do. So it waits
// for that canvas to come back, and is painted again.
//
// The plain can't wait, since it's drawn in every frame. It also has several canvases, which come
// back one by one, and a restart mustn't lose where its animals are. So it has a Watch to ask.
import browser
import ./brush

// `paint` has to set up its own pen.
pub fn keep_painted(canvas: HTMLCanvasElement, paint: fn()) {
  loop {
    paint()
    _ = await canvas.next_contextrestored()
  }
}

// How many times a watched canvas has come back. A listener can change a var, but not a Watch.
var comebacks = 0

pub type Watch { canvases: List<HTMLCanvasElement>, comebacks_seen: Int }

pub fn Watch.new(canvases: List<HTMLCanvasElement>) -> Watch {
  for canvas in canvases { canvas.on_contextrestored(_ => @comebacks += 1) }
  Watch { canvases, comebacks_seen: @comebacks }
}

// If any canvas has come back since the last call, this sets them all up again and returns true.
// They're then blank.
pub fn renew(edit watch: Watch) -> Bool {
  if watch.comebacks_seen == @comebacks { return false }
  watch.comebacks_seen = @comebacks
  for canvas in watch.canvases { _ = brush.pen_for(canvas) }
  true
}
