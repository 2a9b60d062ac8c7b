// Tells a 3D game which objects may be in view, and how much detail each deserves.
//
// Put each object's bounding Sphere in a Scene. In each frame, make a View from the Camera, and
// have the scene `cull` into a Visible.

pub module

import ./core/camera
import ./core/detail
import ./core/draw_distance
import ./core/scene
import ./core/sphere
import ./core/view
import ./core/visible

pub type Scene = scene.Scene
pub type Sphere = sphere.Sphere
pub type Id = visible.Id

pub type Camera = camera.Camera
pub type OffCenterCamera = camera.OffCenterCamera
pub type OrthographicCamera = camera.OrthographicCamera
pub type Handedness = camera.Handedness
pub type View = view.View

pub type Visible = visible.Visible
pub type Level = detail.Level

pub type BadSphere = sphere.BadSphere
pub type BadCamera = camera.BadCamera
pub type BadLens = camera.BadLens
pub type Edge = camera.Edge
pub type BadCutoffs = detail.BadCutoffs
pub type BadDrawDistance = draw_distance.BadDrawDistance
