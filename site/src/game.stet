// The reserve that's being played, and the things that the ranger can do to it.
import storage
import extra/undo
import ./rules/calendar
import ./rules/reserve { Reserve }
import ./rules/save
import ./rules/water { WaterPoint }

const time_for_a_turn = 4s

// What can cover the plain. Time stands still while one does.
pub type Overlay = album | register | help

// A first visit gets weather of its own.
var first_seed = fresh_seed()
var history = undo.History<Reserve>.new(max_steps: calendar.turns_in_year)
pub var is_playing = false
pub var overlay: Overlay? = none

live saved = storage.slot(
  "reserve",
  Reserve(@first_seed),
  from_text: save.read,
  on.outside_change: yield_to_other_tab(),
)

pub live now = @saved.value
pub live has_unreadable_save = @saved.is_unreadable
pub live can_undo = @history.can_undo()

fn fresh_seed() -> u32 { u32(Random.below(1_000_000)) }

// Two tabs that both played would double the pace, and Undo in one would erase the other's turns.
fn yield_to_other_tab() {
  pause()
  @history.clear()
  close_overlay()
}

task keep_time {
  run while @is_playing
  restart on @now.turn

  await sleep(time_for_a_turn)

  // A hidden tab gets no frames, so the herds wait for the ranger to come back.
  _ = await Window.next_frame()
  advance()
}

pub fn play() {
  @is_playing = true
  advance()
}

pub fn pause() { @is_playing = false }
pub fn toggle(point: WaterPoint) { @saved.change(it => it.toggle(point)) }

pub fn advance() {
  @history.record(@now)
  @saved.change(it => it.advance())
  if calendar.turn_of_year(@now.turn) == 0 { show(:album) }
}

pub fn show(wanted: Overlay) {
  pause()
  @overlay = wanted
}

pub fn close_overlay() { @overlay = none }

pub fn undo_turn() {
  pause()
  shown = copy @now
  var earlier = copy shown
  if not @history.undo(edit earlier) { return }

  // Another tab may have played on without this one hearing of it, and those turns have to stay.
  @saved.change(it => if it == shown { it = copy earlier })
}

pub fn start_over() {
  pause()
  @history.clear()
  @saved.set(Reserve(fresh_seed()))
}
