// Measures one game's peak memory, for test/peaks.sh.
import cli
import unix { Process }
import visibility { Id, Scene }
import ./turnover { Asteroids, Stride }

type Count = Int where it > 0

// Loads a scene, regroups it, may add to it, and then replaces its oldest object again and again.
// It prints the process's peak memory in KB, and checks the scene that it ends with.
data Game {
  objects: Count = 1_000_000,      // how many objects to load
  add: Size = 0,                   // how many more to add after the first regroup
  first_id: Id = 0,                // the id of the first object
  step: Int = 1,                   // what's added to each id to get the next
  reuse_ids: Bool,                 // give a new object the id that was just removed
  replace: Size = 0,               // how many objects to replace
  regroup_every: Count = 150_000,  // how many are replaced between regroups
  drift: F64 = 0.0,                // how far the world moves on for each new object
}

Game is cli.Cli

fn Game.size(self) -> Size { @objects + @add }

fn Game.id(self, n: Int) -> Id {
  Stride { first: @first_id, step: Id.wrap(@step) }.id(if @reuse_ids { n % @size() } else { n })
}

fn main() {
  game = cli.read<Game>("peak")
  var scene = Scene(), asteroids = Asteroids(game.drift)
  for n in 0..game.objects { scene.put(game.id(n), asteroids.next()) }
  scene.regroup()
  for n in game.objects..game.size() { scene.put(game.id(n), asteroids.next()) }
  for n in 0..game.replace {
    scene.remove(game.id(n))
    scene.put(game.id(n + game.size()), asteroids.next())
    if (n + 1) % game.regroup_every == 0 { scene.regroup() }
  }

  :ok(_, _, peak) = Process.resource_usage() else panic("the peak isn't known")
  Console.print("{peak / 1024}")

  end = game.replace + game.size()
  turnover.check(scene, game.replace, end, n => game.id(n), game.drift)
  if not game.reuse_ids {
    turnover.check_gone(scene, game.id(game.replace - 1))
    turnover.check_gone(scene, game.id(end))
  }
}
