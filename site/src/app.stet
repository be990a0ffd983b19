import ./game
import ./rules/calendar
import ./views/plain_view { PlainView }

view Page() {
  <main class="light">
    <header>
      <h1>"Three Herds, " <em>"One Rain"</em></h1>
      <p id="date">"{calendar.date_of(game.now.turn)}, year {calendar.year_of(game.now.turn)}"</p>
      <button on.click={game.advance()}>"Next turn"</button>
    </header>
    <div class="field"><PlainView/></div>
  </main>
}
