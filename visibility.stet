// Tells a 3D game which objects may be in view, and how much detail each deserves.

pub module

import ./core/camera
import ./core/detail
import ./core/sphere
import ./core/view

pub type Sphere = sphere.Sphere
pub type BadSphere = sphere.BadSphere
pub type Camera = camera.Camera
pub type BadCamera = camera.BadCamera
pub type View = view.View
pub type Level = detail.Level
pub type BadCutoffs = detail.BadCutoffs
