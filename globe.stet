// Positions, displacements and bounding boxes on a sphere, with arithmetic that stays correct
// across the date line and at the poles.

pub module

must only panic explicitly

import ./src/angles
import ./src/average as averaging
import ./src/bounding_box
import ./src/displacement
import ./src/grid
import ./src/nearest
import ./src/numbers
import ./src/position
import ./src/route
import ./src/sphere
import ./src/span
import ./src/stretches

// An exact angle, in whole billionths of a degree. One of those is 0.11 mm on the Earth.
pub type Degrees = angles.Degrees

// From -90 at the south pole to 90 at the north pole.
pub type Latitude = angles.Latitude

// From -180 up to 180, which is spelled -180. East is positive.
pub type Longitude = angles.Longitude

// A place on a sphere. Every spelling of the same place compares equal.
pub type Position = position.Position

// Degrees clockwise from north, from 0 up to 360. At a pole, it's measured as if one had walked
// there along the prime meridian.
pub type Heading = displacement.Heading

// A finite length that isn't negative, in the same unit as the sphere's radius.
pub type Distance = displacement.Distance

// A heading and a distance.
pub type Displacement = displacement.Displacement

// A way from one place to another along a great circle.
pub type Route = route.Route

// How much of a route is behind, from 0 at its start to 1 at its end.
pub type Fraction = route.Fraction

// Where a route is nearest to some place, how far away that place is, and on which side.
pub type Nearest = nearest.Nearest

// Left or right of a route's great circle, looking ahead, or neither if it's within a step of it.
pub type Side = nearest.Side

// The fractions of a route at which it enters a box, and leaves it again.
pub type Stretch = stretches.Stretch

// A sphere of some radius, which turns angles into distances.
pub type Sphere = sphere.Sphere

// The places between two parallels and two meridians. It may cross the date line or hold a pole.
pub type BoundingBox = bounding_box.BoundingBox

// How many degrees of longitude a box covers, from 0 to 360.
pub type Width = span.Width

// Evenly spaced parallels and meridians, to put a box's edges on.
pub type Grid = grid.Grid

// The failure for two points that are exactly opposite.
pub type NoSingleRoute = route.NoSingleRoute

// The failure for an average that doesn't exist.
pub type NoAverage = averaging.NoAverage

// The failure for a box that's upside down, or has an edge beyond a pole.
pub type BadLatitudes = bounding_box.BadLatitudes

// The failure for a grid size that isn't above 0, or that would leave the poles between two lines.
pub type BadGrid = grid.BadGrid

// The failure for a route that's too long to list its stretches.
pub type TooManyTurns = stretches.TooManyTurns

// The failure for a float that can't be used.
pub type BadNumber = numbers.BadNumber

// Returns the point of the surface that's above the positions' center of mass.
pub fn average(positions: [Position]) -> Position fails NoAverage {
  averaging.of_positions(positions)
}
