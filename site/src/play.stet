// The game that's being played, which is saved after every move.
import storage
import ./rules/game { Game }

fn new_game() -> Game { Game(Random.below(1_000_000_000)) }

var first_game = new_game()
live save = storage.slot("tower", @first_game)

pub live game = @save.value
pub live screens = @game.screens()
pub live tonight = @game.takings()
