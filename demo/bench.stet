// Times the package on the sample scene, beside a loop that tests one sphere at a time.
import visibility { Id, Level, Scene, Sphere, View, Visible }
import extra/timing
import ./sample { frame_count }

// Each of these returns how many objects it found in all.
fn fly_plainly(spheres: [Sphere], views: [View]) -> Int {
  var visible = List<(Id, Level)>()
  views.sum(view => {
    visible.clear()
    for i, sphere in spheres {
      if view.may_show(sphere) { visible.push((Id(i), view.level_of(sphere))) }
    }

    visible.size
  })
}

fn fly(scene: Scene, views: [View]) -> Int {
  var visible = Visible()
  views.sum(view => {
    scene.cull(view, edit visible)
    visible.ids.size
  })
}

fn main() {
  spheres = sample.asteroids()
  drifted = spheres.map(sphere => Sphere(sphere.center + 1.0, sphere.radius))
  ungrouped = sample.scene_of(spheres)
  var scene = copy ungrouped
  scene.regroup()

  flight = timing.inputs([List.filled_by(frame_count, frame => View(sample.camera_at(frame)))])
  foggy = timing.inputs([
    List.filled_by(frame_count, frame => {
      View(sample.camera_at(frame)).with_draw_distance(sample.draw_distance)
    }),
  ])

  shadows = timing.inputs([
    List.filled_by(frame_count, frame => {
      View.orthographic(sample.sun_at(frame)).with_levels_of(View(sample.camera_at(frame)))
    }),
  ])

  places = timing.inputs([drifted, spheres])
  loaded = timing.inputs([ungrouped])
  var moving = copy scene

  report = timing.run(timing.Options { rounds: 10 }, (edit bench) => {
    bench.time("flight, one at a time", flight, views => fly_plainly(spheres, views))
    bench.time("flight, never regrouped", flight, views => fly(ungrouped, views))
    bench.time("flight", flight, views => fly(scene, views))
    bench.time("flight, with a draw distance", foggy, views => fly(scene, views))
    bench.time("shadow pass", shadows, views => fly(scene, views))
    bench.time_with_setup(
      "regroup",
      loaded,
      original => copy original,
      (take fresh) => {
        fresh.regroup()
        fresh.get(0)
      },
    )

    bench.time("move every object", places, moved => {
      for i, sphere in moved { moving.put(Id(i), sphere) }
      moving.get(0)
    })
  })

  Console.print(report.text())
}
