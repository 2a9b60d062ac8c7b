// Checks that no put or remove takes over a quarter as long as a regroup, at a million objects, for
// test/timing.sh. It prints the longest pause of each game.
import random { Rng }
import visibility { Id, Scene }
import ./turnover { Asteroids, Stride }

const loaded = 1_000_000

// A game loads a million objects and regroups. Then it adds the rest of its ids, and each of the
// last few replaces its oldest object.
data Game {
  name: Text,
  ids: List<Id>,
  replaced: Size = 0,
  // An object moves before every 64 new ones, so that they wait in the queue and arrive together.
  is_moving: Bool = false,
}

// How long each put and remove took, in order, and then the last regroup.
data Times { calls: List<Duration>, regroup: Duration }

fn timed(call: fn()) -> Duration {
  start = Clock.monotonic()
  call()
  Clock.monotonic() - start
}

fn play(game: Game) -> Times {
  var scene = Scene(), asteroids = Asteroids(), calls = List<Duration>()
  for n, id in game.ids {
    if n == loaded { scene.regroup() }
    sphere = asteroids.next()
    oldest = n - (game.ids.size - game.replaced)
    if oldest >= 0 { calls.push(timed(() => scene.remove(game.ids[oldest]))) }
    calls.push(timed(() => scene.put(id, sphere)))
    if game.is_moving and n % 64 == 0 { calls.push(timed(() => scene.put(id, sphere))) }
  }

  regroup = timed(() => scene.regroup())
  turnover.check(scene, game.replaced, game.ids.size, n => game.ids[n])
  if not game.ids.has(1) { turnover.check_gone(scene, 1) }
  Times { calls, regroup }
}

// A busy machine can hold up any call, but the scene's own pauses come at the same calls in each
// play. So a game gets several plays, and each call counts at its best.
fn is_smooth(game: Game) -> Bool {
  var best = play(game)
  for _ in 0..4 {
    if best.calls.all(call => call <= best.regroup / 4) { break }
    again = play(game)
    for i, call in again.calls { best.calls[i] = min(best.calls[i], call) }
    best.regroup = min(best.regroup, again.regroup)
  }

  longest = best.calls.max() else panic("a game has calls")
  share = 100 * longest.micros() / best.regroup.micros()
  Console.print("{game.name}: {longest}, which is {share}% of a regroup's {best.regroup}")
  longest <= best.regroup / 4
}

fn ids_by(step: Id, count: Size) -> List<Id> { List.filled_by(count, n => Stride { step }.id(n)) }

// Its ids come in a few stretches of any length. In each, they're counted up or down, share some
// low bits, or are scattered or random.
fn any_game(seed: u64) -> Game {
  var rng = random.new(seed), ids = Set<Id>()
  total = loaded + rng.between(60_000, 400_000)
  while ids.size < total {
    end = min(ids.size + rng.between(1, 1_500_000), total)
    steps = [1, Id.max_value(), Id(1) << rng.below(24), any_id(edit rng)]
    var stride = Stride { first: any_id(edit rng) >> rng.below(32), step: steps[rng.below(4)] }
    is_random = rng.chance(0.2)
    while ids.size < end {
      id = if is_random { any_id(edit rng) } else { stride.id(ids.size) }
      if ids.has(id) { stride.first = any_id(edit rng) } else { ids.add(id) }
    }
  }

  replaced = rng.below(total - loaded)
  Game { name: "drawn from seed {seed}", ids: ids.keys(), replaced, is_moving: rng.chance(0.5) }
}

fn any_id(edit rng: Rng) -> Id { Id(rng.below(1 << 32)) }

fn main() -> u8 {
  var verdicts = List<Bool>()
  for step in [Id(1024), Id(1), Id(2_654_435_761)] {
    verdicts.push(is_smooth(Game { name: "adding, step {step}", ids: ids_by(step, 1_060_000) }))
  }

  ids = ids_by(4096, 1_400_000)
  verdicts.push(is_smooth(Game { name: "replacing, step 4096", ids, replaced: 400_000 }))

  // After a long run, these ids take turns at having all of their low bits clear, and all set.
  strays = List.filled_by(510, n => (Id(1 + n / 2) << 24) - Id(n % 2))
  verdicts.push(is_smooth(Game { name: "strays", ids: ids_by(1, 1_060_000) + strays }))

  // After a run, these ids go back to 0, which slides its entries as far as they can go.
  ids_behind = ids_by(1, 2 * loaded).map(id => (id + loaded) % (2 * loaded))
  verdicts.push(is_smooth(Game { name: "going back", ids: ids_behind[..1_060_000] }))

  for seed in 0..10 { verdicts.push(is_smooth(any_game(u64(seed)))) }
  if verdicts.has(false) { 1 } else { 0 }
}
