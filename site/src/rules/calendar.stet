// Time passes in turns of half a month, counted from 0 in early January of year 1.

pub const turns_in_year = 24

pub const months: List<Text> = [
  "January", "February", "March", "April", "May", "June", "July", "August", "September", "October",
  "November", "December",
]

pub type Turn = Int where it >= 0
pub type TurnOfYear = Int where 0 <= it < turns_in_year

pub fn year_of(turn: Turn) -> Int { turn / turns_in_year + 1 }
pub fn turn_of_year(turn: Turn) -> TurnOfYear { turn % turns_in_year }
pub fn month_of(turn: Turn) -> Text { months[turn_of_year(turn) / 2] }

pub fn date_of(turn: Turn) -> Text {
  if turn % 2 == 0 { "Early {month_of(turn)}" } else { "Late {month_of(turn)}" }
}

// The dry season lasts from July to September.
pub const dry_season_start = 12
pub const dry_season_end = 18

pub fn is_dry_season(turn: Turn) -> Bool { dry_season_start <= turn_of_year(turn) < dry_season_end }

expect date_of(0) == "Early January" and year_of(0) == 1
expect date_of(23) == "Late December" and year_of(23) == 1
expect date_of(24) == "Early January" and year_of(24) == 2
