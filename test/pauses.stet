// Checks that no put or remove takes over a quarter as long as a regroup, at a million objects. It
// prints the longest pause of each game.
import visibility { Id, Scene }
import ../demo/turnover { Asteroids, Stride }

const loaded = 1_000_000

// After loading and a regroup, a game adds some objects, and then replaces its oldest ones.
data Game { name: Text, added: Size = 0, replaced: Size = 0 }

// How long each put and remove took, in order, and then the last regroup.
data Times { calls: List<Duration>, regroup: Duration }

fn timed(call: fn()) -> Duration {
  start = Clock.monotonic()
  call()
  Clock.monotonic() - start
}

fn play(game: Game, id_of: fn(Int) -> Id) -> Times {
  total = loaded + game.added + game.replaced
  var scene = Scene(), asteroids = Asteroids(), calls = List<Duration>()
  for n in 0..total {
    if n == loaded { scene.regroup() }
    oldest = n - loaded - game.added
    if oldest >= 0 { calls.push(timed(() => scene.remove(id_of(oldest)))) }
    sphere = asteroids.next()
    calls.push(timed(() => scene.put(id_of(n), sphere)))
  }

  regroup = timed(() => scene.regroup())
  turnover.check(scene, game.replaced, total, id_of)
  if every n in game.replaced..total { id_of(n) != 1 } { turnover.check_gone(scene, 1) }
  Times { calls, regroup }
}

// A busy machine can hold up any call, but the scene's own pauses come at the same calls in each
// play. So a game gets several plays, and each call counts at its best.
fn is_smooth(game: Game, id_of: fn(Int) -> Id) -> Bool {
  var best = play(game, id_of)
  for _ in 0..3 {
    if best.calls.all(call => call <= best.regroup / 4) { break }
    again = play(game, id_of)
    for i, call in again.calls { best.calls[i] = min(best.calls[i], call) }
    best.regroup = min(best.regroup, again.regroup)
  }

  longest = best.calls.max() else panic("a game has calls")
  Console.print("{game.name}: a call took {longest}, and the regroup {best.regroup}")
  longest <= best.regroup / 4
}

fn main() -> u8 {
  var verdicts = List<Bool>()
  for step in [Id(1024), Id(1), Id(2_654_435_761)] {
    game = Game { name: "adding, step {step}", added: 60_000 }
    verdicts.push(is_smooth(game, n => Stride { step }.id(n)))
  }

  game = Game { name: "replacing, step 4096", replaced: 400_000 }
  verdicts.push(is_smooth(game, n => Stride { step: 4096 }.id(n)))

  if verdicts.has(false) { 1 } else { 0 }
}
