import ./camera { Camera }
import ./sphere { Sphere }

// Answers would be the same if every box were opened, so only this sees what a survey skips.
test "a survey skips boxes past the draw distance, and tests only those that it cuts" {
  view = View(Camera {
    position: vec3(0.0, 0.0, 0.0),
    forward: vec3(0.0, 0.0, -1.0),
    field_of_view: 2.0,
    aspect: 1.0,
    near: 0.0,
    far: F32.infinity(),
  })

  // Box k runs from 10k + 1 to 10k + 9 ahead.
  boxes = List.filled_by(width, k => {
    around([1, 9].map(at => Sphere(vec3(0.0, 0.0, F32(-10 * k - at)), 0.5).pack()))
  })

  limited = view.with_draw_distance(25.0)
  var survey = Survey()
  survey.run(boxes, limited.checks(), limited)
  expect survey.reached == 0b111
  checks = [0, 1, 2].map(k => survey.outlook(k).checks)
  expect checks.map(left => left.planes) == [0, 0, 0]
  expect checks.map(left => left.has_draw_distance) == [false, false, true]
  expect limited.with_draw_distance(F32.infinity()).checks()
    == Checks { planes: all_planes, has_draw_distance: false }
}
