// The state of the interface around a game. This module knows nothing about the screen.
import ./game { Game }

// `period` is the real time that one step of the game takes.
pub table Speed | period: Duration {
  slow          | 300ms
  normal        | 120ms
  fast          | 30ms
}

pub data App {
  game: Game,
  is_paused: Bool = true,
  speed: Speed = :normal,
  is_confirming_quit: Bool = false,
}

pub fn App.new(seed: Int) -> App { App { game: Game.new(seed) } }

pub fn App.is_running(self) -> Bool {
  not @is_paused and not @is_confirming_quit and @game.status is :playing
}

pub fn App.change_speed(edit self, by: Int) {
  if Speed.all.get(Int(@speed) + by) is some(speed) { @speed = speed }
}
