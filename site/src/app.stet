import widgets/dialog
import widgets/tooltips
import ./game
import ./views/album { Album }
import ./views/controls { Menu, TimeButtons }
import ./views/grass_guide { GrassGuide }
import ./views/help { Help }
import ./views/herd_cards { HerdCards }
import ./views/plain_view { PlainView }
import ./views/register_book { RegisterBook }
import ./views/year_strip { YearStrip }

// Undo can't bring a reserve back, so no handler may start over without asking.
claim before game.start_over() { dialog.confirm returned true }

view Page() {
  <main class="light" on.keydown={controls.press(event)}>
    <header>
      <h1>"Three Herds, " <em>"One Rain"</em></h1>
      <Menu/>
    </header>
    <TimeButtons/>
    <div class="field">
      if game.has_unreadable_save {
        <p id="unreadable" class="alert warning" role="alert">
          "The saved reserve can't be read. Your next move will save this one in its place."
        </p>
      }
      <PlainView/>
      <YearStrip turn={game.now.turn}/>
    </div>
    <GrassGuide/>
    <HerdCards/>
    match game.overlay {
      some(:album) => <Album pages={game.now.album} on.close={game.close_overlay()}/>
      some(:register) => <RegisterBook herds={game.now.herds} on.close={game.close_overlay()}/>
      some(:help) => <Help on.close={game.close_overlay()}/>
      none => {}
    }
    // A tooltip reads its words just once, so it starts over whenever any animal changes.
    <tooltips.Tooltips key={game.now.herds.map(family => family.adults)}/>
    <dialog.ConfirmDialog/>
  </main>
}
