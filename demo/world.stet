// A game's own objects, which move, come and go. It tells its Scene of each change.
import random { Rng }
import vectors { Vec3, vec3 }
import visibility { Id, Scene, Sphere }
import ./sample

// `course` is how far the object goes each time that it moves.
pub data Object { id: Id, center: Vec3<F32>, radius: F32, course: Vec3<F32> }

pub type World { pub readonly objects: List<Object>, next_id: Id, rng: Rng }

// The sample's asteroids, each under its index.
pub fn World.new(count: Size) -> World {
  var rng = random.new(2), places = random.new(1)
  objects =
    List.filled_by(count, i => any_object(edit rng, Id(i), sample.any_asteroid(edit places)))
  World { objects, next_id: Id(count), rng }
}

fn any_object(edit rng: Rng, id: Id, sphere: Sphere) -> Object {
  course = vec3(rng.float() - 0.5, rng.float() - 0.5, rng.float() - 0.5) * (2.0 / F64(3.0).sqrt())
  Object { id, center: sphere.center, radius: sphere.radius, course: course.to_f32() }
}

// Afterward the objects are in no order, so those that move together have scattered ids.
pub fn World.shuffle(edit self) { @rng.shuffle(edit @objects) }

pub fn World.load(self) -> Scene {
  var scene = Scene()
  for object in @objects { scene.put(object.id, Sphere(object.center, object.radius)) }
  scene
}

// A different tenth of the objects moves in each frame, each by up to a meter.
pub fn World.move_a_tenth(edit self, frame: Size, edit scene: Scene) {
  for edit object in @objects.chunk(frame % 10, @objects.size / 10) {
    object.center += object.course
    scene.put(object.id, Sphere(object.center, object.radius))
  }
}

// Removes one object in 2,000, and adds as many anywhere in the world, under fresh ids.
pub fn World.replace_some(edit self, edit scene: Scene) {
  for _ in 0..@objects.size.ceil_div(2000) {
    at = @rng.below(@objects.size)
    scene.remove(@objects[at].id)
    sphere = sample.any_asteroid(edit @rng)
    @objects[at] = any_object(edit @rng, @next_id, sphere)
    scene.put(@next_id, sphere)
    @next_id += 1
  }
}
