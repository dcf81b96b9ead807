// The game is saved as a text, which a browser can take a minute to write to disk. A file is
// written at once, so one holds a copy, for when the browser is killed.
import browser
import json { Json }
import storage
import ./rules/game { Game }

const file_key = "tower.backup"

// A later backup has a larger `stamp`.
data Backup { stamp: Int, game: Game }

Backup is Json { is_saved = true }

// This is a text too, so a kill that takes the save back to an earlier game takes this back with
// it.
live last_stamp = storage.slot("tower.stamp", 0)

var may_write = false
pub var has_failed = false

// Call this just after the game has been saved. The copy isn't written until `allow_writes`.
pub fn keep(game: Game) { write(game) }

// A move in the page's first moments may be made on an old game, and mustn't replace a newer one in
// the backup. So call this only once any lost game has been brought back.
pub fn allow_writes() { @may_write = true }

action write(game: Game) {
  restart if running

  await until @may_write

  // The stamps go by the clock, so that they still rise when a kill has taken the last one back.
  now = Clock.now().ms()
  @last_stamp.change(it => it = max(it + 1, now))
  file = File([json.encode(Backup { stamp: @last_stamp.value, game })], file_key)
  @has_failed = not await Storage.set_file(file_key, file)
}

// The game that was last kept, if the save has since gone back to an earlier one.
pub fn lost_game() -> Game? {
  found = await read_backup()
  @last_stamp.read_again()
  backup = try found
  if backup.stamp > @last_stamp.value { backup.game } else { none }
}

fn read_backup() -> Backup? {
  :found(file) = await Storage.get_file(file_key) else return none
  json.try_decode<Backup>(try await Files.read_text(file))
}
