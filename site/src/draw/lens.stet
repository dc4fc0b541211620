// What every shader needs to know about the picture that it's part of.
import shading { Camera2d }

// `pixel` is the width of one pixel, in tiles, and `point` is that of a CSS pixel. `zoom` is 1
// with the whole pool in view. `time` is the world's, in seconds. Frames come more often than
// ticks, and `part_of_tick` says how far this one is from the last tick to the next.
pub data Lens { camera: Camera2d, pixel: F32, point: F32, zoom: F32, time: F32, part_of_tick: F32 }
