// Plays the sample flight as a game would, and times each part of its work.
//
//     game OBJECTS FLIGHTS moving|still
//
// It prints a checksum of every id and level, which doesn't depend on their order, and logs the
// times.
import visibility { Camera, View, Visible }
import ./sample { frame_count }
import ./world { World }

type Part = load | regroup | move | replace | cull | read

// Charges the time since the last lap to a part.
type Stopwatch { last: MonotonicTime, spent: [Duration; 6] = [0s; 6] }

fn Stopwatch.lap(edit self, part: Part) {
  now = Clock.monotonic()
  @spent[Int(part)] += now - @last
  @last = now
}

fn checksum(visible: Visible) -> u32 {
  var sum: u32 = 0
  for i, id in visible.ids { sum +%= id ^ (u32(visible.levels[i]) << 24) }
  sum
}

fn fly(count: Size, is_moving: Bool, edit watch: Stopwatch) -> u32 {
  var world = World(count), visible = Visible(), sum: u32 = 0
  watch.last = Clock.monotonic()
  var scene = world.load()
  watch.lap(:load)
  world.shuffle()
  watch.last = Clock.monotonic()

  for frame in 0..frame_count {
    if frame % 300 == 0 {
      scene.regroup()
      watch.lap(:regroup)
    }

    if is_moving {
      world.move_a_tenth(frame, edit scene)
      watch.lap(:move)
      world.replace_some(edit scene)
      watch.lap(:replace)
    }

    ahead = sample.camera_at(frame)
    for camera in [ahead, Camera { ..ahead, forward: -ahead.forward }] {
      scene.cull(View(camera), edit visible)
      watch.lap(:cull)
      sum = (sum *% 31) +% checksum(visible)
      watch.lap(:read)
    }
  }

  sum
}

data Usage {}

Usage is Shown {
  fn text(self) -> Text { "usage: game OBJECTS FLIGHTS moving|still" }
}

fn main() {
  [objects, repeats, mode] = Env.args() else fail Usage {}
  count = Size.of(objects.to_int() else -1) else fail Usage {}
  flights = repeats.to_int() else fail Usage {}
  if flights < 1 or (mode != "moving" and mode != "still") { fail Usage {} }

  var watch = Stopwatch { last: Clock.monotonic() }, sum: u32 = 0
  for _ in 0..flights { sum +%= fly(count, mode == "moving", edit watch) }
  Console.print("checksum {sum}")

  times = Part.all.map(part => "{part.name} {(watch.spent[Int(part)] / flights).micros()}")
  Log.line("us a flight: {times.join(", ")}")
}
