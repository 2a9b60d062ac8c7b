import vectors { vec3 }

test "objects that come and go reuse the gaps, even if the scene is never regrouped again" {
  sphere = Sphere(vec3(0.0, 0.0, 0.0), 1.0)
  var scene = Scene()
  for id in 0..200 { scene.put(Id(id), sphere) }
  if each(false, true) { scene.regroup() }
  for id in 0..2000 {
    scene.remove(Id(id))
    scene.put(Id(id + 200), sphere)
  }

  expect scene.size() == 200 and scene.batches.count() <= 8
}
