// A station display, and which trains and notices are meant for it.
import error
import json { Json }
import ./cells { Columns, Grid, RowCount }
import ./departure { Departure, Details }
import ./station { Platform, Platforms }
import ./train_rows { has_cells_for_heading }
import ./wording { Language }

pub type Languages = List<Language>
  where it.size == 1 or (it.size == 2 and it[0] != it[1]), "must be one or two different languages"

pub type WalkMinutes = Int where 0 <= it <= 30

// All that an admin may set.
pub data Setup is Json {
  platforms: Platforms = [],  // With none, it serves the whole station, as on a concourse.
  columns: Columns,
  rows: RowCount,
  languages: Languages = [:ja, :en],
  walk_minutes: WalkMinutes = 0,  // from the display to its trains
}

// `token_hash` is the SHA-256 of the token that it polls with, in hex.
pub data Display { setup: Setup, token_hash: Text? = none }

pub fn Setup.grid(self) -> Grid { Grid { columns: @columns, rows: @rows } }

pub fn Setup.serves(self, platform: Platform) -> Bool {
  @platforms.is_empty() or @platforms.has(platform)
}

pub fn Setup.can_show(self, train: Details) -> Bool {
  // No train is refused if the page has cells enough for it in each of the display's languages.
  claim if every language in @languages { has_cells_for_heading(@grid(), train, language) } {
    result
  }

  @languages.all(language => train_rows.can_show(@grid(), train, language))
}

pub spec fn Setup.has_room_for(self, train: Departure) -> Bool {
  @can_show(train.details) returns _ and @can_show(train.details)
}

// Every display is checked against every train at its station, and not just those at its own
// platforms, so that a platform change is never refused for lack of room.
pub fn Setup.check_room_for(self, train: Departure) {
  claim succeeds == @has_room_for(train)

  error.check(
    @can_show(train.details),
    "A page of {@columns} by {@rows} cells can't hold a train's time and short destination.",
    code: "destination_too_long",
  )
}

// Moving, delaying, holding or cancelling a train that a display has room for leaves room for it.
pub proof fn news_needs_no_room(setup: Setup, train: Departure, amended: Departure) {
  require amended.details.time == train.details.time
  require amended.details.destination == train.details.destination
  claim setup.can_show(amended.details) == setup.can_show(train.details)
}
