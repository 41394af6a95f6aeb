// Growing a box by an arc. The spec functions say what that means, for the claims here and on
// `Sphere.grow`.

part of bounding_box

// Whether the south and north edges have each moved out by an arc, or else stopped at a pole. They
// go beyond it by more than a measured arc's rounding error, and by hardly more than a step.
pub spec fn BoundingBox.is_taller_by(self, original: BoundingBox, arc: F64) -> Bool {
  southward = F64((original.south - @south).units)
  northward = F64((@north - original.north).units)
  least = arc * 1e9 * (1.0 + 5e-15)
  most = arc * 1e9 + 1.01

  (@south == -90 or southward >= least)
    and southward <= most
    and (@north == 90 or northward >= least)
    and northward <= most
}

// Whether each side has moved out by as much longitude as fits in the arc that the south edge moved
// by, taken where the original is nearest to a pole. A box that reaches a pole has no sides.
pub spec fn BoundingBox.is_wider_to_match(self, original: BoundingBox) -> Bool {
  if @south == -90 or @north == 90 { return true }

  arc = original.south - @south
  latitude = max(original.south.abs(), original.north.abs())
  if not (0 < arc < 90 - latitude) { return false }

  margin = great_circle.longitude_reach(latitude, arc)
  every longitude: Longitude {
    is_passed_going_east(longitude, @west, @east) == is_passed_going_east(
      longitude,
      original.west - margin,
      original.west + original.width() + margin,
    )
  }
}

// Whether the box goes all the way around any pole that it reaches.
pub spec fn BoundingBox.is_ring_if_at_pole(self) -> Bool {
  if @south == -90 or @north == 90 { @width() == 360 } else { true }
}

// Returns the smallest box that holds every place within an arc of this one.
internal fn BoundingBox.grown(self, arc: Degrees) -> BoundingBox {
  require 0 < arc <= 180

  claim result.covers(self)
  claim result.south == max(@south - arc, -90) and result.north == min(@north + arc, 90)
  claim result.is_ring_if_at_pole() and result.is_wider_to_match(self)

  south = @south - arc
  north = @north + arc
  if south <= -90 or north >= 90 {
    return from_span(max(south, -90), min(north, 90), Span.full())
  }

  // Meridians are closest together on the edge that's nearer to a pole.
  margin = great_circle.longitude_reach(max(-@south, @north), arc)
  from_span(south, north, @longitudes().widened(margin))
}
