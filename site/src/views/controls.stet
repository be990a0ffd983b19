// The buttons and keys that move time along.
import icons { Icon }
import widgets/dialog
import widgets/shortcuts { Command }
import ../game
import ../rules/water { WaterPoint }

pub type Order = play_or_pause | next_turn | undo | toggle(WaterPoint)

const time_commands: List<Command<Order>> = [
  Command { id: :next_turn, label: "Next turn", keys: "n" },
  Command { id: :play_or_pause, label: "Play or pause", keys: "p" },
  Command { id: :undo, label: "Undo a turn", keys: "u" },
]

pub const commands = time_commands + WaterPoint.all.map(water_command)

fn water_command(point: WaterPoint) -> Command<Order> {
  Command { id: :toggle(point), label: point.title, keys: "{Int(point) + 1}" }
}

var listener = shortcuts.Listener()

pub fn press(key: KeyEvent) {
  order = @listener.press(key, commands) else return

  // Holding a key hurries through the turns, but it mustn't flick a switch back and forth.
  if not key.repeat or order is :next_turn | :undo { carry_out(order) }
}

fn carry_out(order: Order) {
  match order {
    :play_or_pause => if game.is_playing { game.pause() } else { game.play() }
    :next_turn => game.advance()
    :undo => game.undo_turn()
    :toggle(point) => game.toggle(point)
  }
}

action ask_to_start_over() {
  skip if running

  game.pause()
  detail = "These herds and their portraits will be gone, and the rain will take a new course."
  if await dialog.confirm(
    "Start a new reserve?",
    detail,
    accept: "Start over",
    is_destructive: true,
  ) {
    game.start_over()
  }
}

pub view Menu() {
  <nav>
    <button class="ghost" on.click={game.show(:help)}>"How to play"</button>
    <button class="ghost" disabled={game.now.album.is_empty()} on.click={game.show(:album)}>
      "Portraits"
    </button>
    <button class="ghost" on.click={game.show(:register)}>"Register"</button>
    <button class="ghost" on.click={ask_to_start_over()}>"New reserve"</button>
  </nav>
}

pub view TimeButtons() {
  <div class="time" role="group" aria-label="Time">
    <button disabled={not game.can_undo} on.click={game.undo_turn()}>
      <Icon name={icons.undo_2}/>"Undo"
    </button>
    <button on.click={carry_out(:play_or_pause)}>
      if game.is_playing {
        <Icon name={icons.pause}/>"Pause"
      } else {
        <Icon name={icons.play}/>"Play"
      }
    </button>
    <button class="primary" on.click={game.advance()}>
      "Next turn"<Icon name={icons.arrow_right}/>
    </button>
  </div>
}
