// Loads a scene, regroups it, and then replaces its oldest object again and again. It prints the
// process's peak memory in KB, and checks the scene that it ends with.
//
//     peak OBJECTS FIRST_ID STEP REPLACED REGROUP_EVERY DRIFT fresh|reused
//
// A new object gets the next id if they're fresh, and otherwise the one that was just removed. With
// a drift, the world moves on by that much for each object, so new ones can't fill the old ones'
// gaps.
import unix { Process }
import visibility { Id, Scene }
import ./turnover { Asteroids, Stride }

data Usage {}

Usage is Shown {
  fn text(self) -> Text {
    "usage: peak OBJECTS FIRST_ID STEP REPLACED REGROUP_EVERY DRIFT fresh|reused"
  }
}

data Game { count: Size, stride: Stride, replaced: Size, period: Size, drift: F64, is_fresh: Bool }

fn Game.id(self, n: Int) -> Id {
  @stride.id(if @is_fresh { n } else { n % @count })
}

fn size_of(word: Str) -> Size { Size.of(word.to_int() else -1) else fail Usage {} }

fn game_of_args() -> Game {
  [objects, first, step, replaced, period, drift, ids] = Env.args() else fail Usage {}
  game = Game {
    count: size_of(objects),
    stride: Stride { first: Id.wrap(size_of(first)), step: Id.wrap(size_of(step)) },
    replaced: size_of(replaced),
    period: size_of(period),
    drift: drift.to_float() else fail Usage {},
    is_fresh: ids == "fresh",
  }

  if game.count == 0 or game.period == 0 or (ids != "fresh" and ids != "reused") { fail Usage {} }
  game
}

fn main() {
  game = game_of_args()
  var scene = Scene(), asteroids = Asteroids(game.drift)
  for n in 0..game.count { scene.put(game.id(n), asteroids.next()) }
  scene.regroup()
  for n in 0..game.replaced {
    scene.remove(game.id(n))
    scene.put(game.id(n + game.count), asteroids.next())
    if (n + 1) % game.period == 0 { scene.regroup() }
  }

  :ok(_, _, peak) = Process.resource_usage() else panic("the peak isn't known")
  Console.print("{peak / 1024}")

  end = game.replaced + game.count
  turnover.check(scene, game.replaced, end, n => game.id(n), game.drift)
  if game.is_fresh {
    turnover.check_gone(scene, game.id(game.replaced - 1))
    turnover.check_gone(scene, game.id(end))
  }
}
