// The date, and a calendar of the year with its calvings and its dry season.
import ../rules/calendar { Turn }
import ../rules/species { Species }

pub view YearStrip(turn: Turn) {
  <div class="year">
    <p id="date"><strong>{calendar.date_of(turn)}</strong>", year {calendar.year_of(turn)}"</p>
    <div class="strip" aria-hidden="true">
      for i, month in calendar.months key i {
        <span class="month" style.grid-column="{2 * i + 1} / span 2">{month.first_bytes(3)}</span>
      }
      for kind in Species.all {
        <span
          class="season {kind.name}"
          style.grid-column="{kind.calving + 1} / span {species.nursing_turns}"
        >
          "{kind.one}"<span class="calves">" calves"</span>
        </span>
      }
      <span
        class="season dry"
        style.grid-column="{calendar.dry_season_start + 1} / {calendar.dry_season_end + 1}"
      >
        "dry season"
      </span>
      elapsed = (F64(calendar.turn_of_year(turn)) + 0.5) / F64(calendar.turns_in_year)
      <span class="today" style.left="{100.0 * elapsed}%"></span>
    </div>
  </div>
}
