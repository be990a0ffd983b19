// The portraits, one for each year that has ended.
import browser
import fields
import icons { Icon }
import extra/data_table
import widgets/dialog
import widgets/tabs
import ../art/brush
import ../art/portrait
import ../art/restarts
import ../rules/census { Census }

pub view Album(pages: List<Census>, on.close) {
  var year = pages.size

  // With the focus on the year's tab, the arrow keys go on from there.
  fn turn_to(wanted: Int) {
    @year = wanted
    Window.focus_match("#years [role=tab]", wanted - 1)
  }

  // The dialog would begin at year 1's tab.
  task begin_at_newest { turn_to(pages.size) }

  // A long game has more tabs than fit.
  task keep_in_view {
    restart on @year

    await next_draw()
    document.query_selector("#years [aria-selected=true]")
      ?.scroll_into_view(block: :nearest, inline: :center)
  }

  // Someone who is hurrying through the turns mustn't dismiss this with their next click.
  <dialog.AlertDialog class="large" aria-label="Portraits" on.close={on.close()}>
    // The arrow keys do these buttons' job, so Tab passes them by.
    <div class="years">
      <button class="ghost" tabindex="-1" disabled={@year == 1} on.click={turn_to(@year - 1)}>
        <Icon name={icons.chevron_left}/>"Earlier"
      </button>
      <tabs.Tabs
        id="years"
        aria-label="Years"
        items={List.filled_by(pages.size, index => index + 1)}
        selected={@year}
        on.select={@year = value}
      >
        view label(number) { "Year {number}" }
      </tabs.Tabs>
      <button
        class="ghost"
        tabindex="-1"
        disabled={@year == pages.size}
        on.click={turn_to(@year + 1)}
      >
        "Later"<Icon name={icons.chevron_right}/>
      </button>
    </div>
    <tabs.Panel id="years">
      if pages.get(@year - 1) is some(count) {
        <Portrait key={count.year} count={count}/>
      }
    </tabs.Panel>
    <footer>
      <button on.click={save_picture(pages[@year - 1])}>"Save the picture"</button>
      <button class="primary" on.click={on.close()}>"Back to the plain"</button>
    </footer>
  </dialog.AlertDialog>
}

// The canvas that's showing is blank while the browser's graphics restart, so this paints another.
// One that's read frequently is kept off the GPU.
action save_picture(count: Census) {
  skip if running

  canvas = document.create_element("canvas")
  _ = canvas.get_context("2d", will_read_frequently: true) else return
  paint(canvas, count)
  picture = await canvas.blob("image/png") else return
  Files.download(File([picture], "three-herds-year-{count.year}.png"))
}

fn paint(canvas: HTMLCanvasElement, count: Census) {
  if brush.pen_for(canvas, height: portrait.height) is some(pen) { portrait.draw(pen, count) }
}

fn verdict(count: Census) -> Text {
  next = count.next_rank() else return "That's about all that one rain can feed. Well done, ranger."
  "With {next.least - count.head_count()} more, they'd be {next.title}."
}

view Portrait(count: Census) {
  <canvas
    id="portrait"
    role="img"
    aria-label="{count.rank().title}: {portrait.caption(count)}"
    on.mount={await restarts.keep_painted(element, () => paint(element, count))}
  ></canvas>
  <div class="reckoning">
    <p id="verdict"><strong>"{count.head_count()} animals"</strong>{verdict(count)}</p>
    <Tallies count={count}/>
  </div>
}

pub data TallyRow { family: Text, began: Int, born: Int, left: Int, ended: Int }
pub TallyRow is fields.Fields

view Tallies(count: Census) {
  live rows = count.families.map(tally => TallyRow {
    family: tally.species.title,
    began: tally.began,
    born: tally.born,
    left: tally.left,
    ended: tally.head_count(),
  })

  live columns = [
    data_table.column("family", "Family", sortable: false),
    data_table.column("began", "Began", sortable: false, numeric: true),
    data_table.column("born", "Born", sortable: false, numeric: true),
    data_table.column("left", "Left", sortable: false, numeric: true),
    data_table.column("ended", "Ended", sortable: false, numeric: true),
  ]
  live table = data_table.table(@rows, row => row.family, @columns)

  <data_table.Table table={@table} label="The year's head counts" cards={false}/>
}
