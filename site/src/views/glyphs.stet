// Musical symbols as SVG paths, since few devices have a music font. A staff's lines are 10 apart,
// and each symbol has y = 0 on the line or space that it belongs to.
import ./pen { dot, stroke }

pub const treble_clef = dot(8.8, 20.2, 3.7) + stroke([
  (12.0, 5.4, 0.4), (9.0, 2.6, 1.2), (9.2, -2.8, 2.3), (15.0, -6.3, 3.0), (22.0, -4.2, 3.0),
  (24.8, 1.8, 2.4), (22.0, 7.8, 1.4), (14.5, 10.2, 0.9), (5.6, 7.0, 1.3), (1.4, -2.0, 2.2),
  (5.0, -12.0, 3.2), (12.5, -19.6, 3.4), (18.2, -26.5, 2.3), (20.2, -33.5, 1.3), (19.2, -39.0, 2.0),
  (16.8, -41.4, 3.0), (13.6, -38.2, 2.1), (11.9, -31.0, 1.2), (13.0, -21.0, 1.0), (16.0, -4.0, 1.0),
  (18.5, 11.0, 1.0), (19.2, 19.0, 1.0), (16.8, 24.3, 1.0), (11.8, 25.7, 1.0), (6.8, 22.8, 1.3),
])

pub const bass_clef = dot(5.2, 0.2, 3.9) + dot(25.5, -5.0, 1.9) + dot(25.5, 5.0, 1.9) + stroke([
  (1.9, 0.0, 1.2), (3.6, -6.4, 1.4), (10.0, -9.7, 1.2), (16.4, -7.0, 3.0), (18.9, 0.5, 4.4),
  (16.0, 10.2, 3.3), (9.0, 18.0, 1.7), (0.2, 23.6, 0.6),
])

pub const sharp = "M-2.3-12.6h1v26.4h-1ZM1.3-13.8h1v26.4h-1Z"
  + "M-4.4-4.9l8.8-2.8v3l-8.8 2.8ZM-4.4 4.7l8.8-2.8v3l-8.8 2.8Z"

pub const flat = "M-3.8-17.5h1.2v14C0-6.6 4.6-5.8 4.6-2C4.6 1.6-.4 4.2-3.8 6.8Z"
  + "M-2.6-1.6v5.8C-.2 2.2 1.8.4 1.8-1.8C1.8-4.4-1.2-4-2.6-1.6Z"

pub const natural = "M-3.2-13.4h1v20h-1ZM2.2-6.6h1v20h-1Z"
  + "M-3.2-5l6.4-1.8v2.8l-6.4 1.8ZM-3.2 4l6.4-1.8v2.8l-6.4 1.8Z"

pub const filled_head = "M-5.9 2.6a6.45 4.5-24 1 0 11.8-5.2a6.45 4.5-24 1 0-11.8 5.2Z"
pub const hollow_head = filled_head + "M-4.6 2.8a5.38 2.1-31 1 1 9.2-5.6a5.38 2.1-31 1 1-9.2 5.6Z"

// A time signature's figure, which is two spaces tall.
pub const four =
  "M-2.6-9.6h6.4C1.6-5.4-2-.6-5.8 3.4H1V-2.4l4-4.2v10h2.6v1.4H5v2.4c0 1 .8 1.3 2.2 1.3"
    + "v1.1H-1.2V8.5C.2 8.5 1 8.2 1 7.2V4.8H-7.6V3.4C-4.6-.4-2.8-5-2.6-9.6Z"

// Half of a brace, which is 75 tall. Its point is at y = 0, and its tip is at x = 0.
pub const half_brace = stroke([
  (-11.0, 0.0, 0.4), (-7.4, 5.0, 1.6), (-5.6, 16.0, 3.2), (-6.6, 36.0, 4.0), (-7.2, 54.0, 3.2),
  (-5.0, 67.0, 1.6), (0.0, 75.0, 0.4),
])
