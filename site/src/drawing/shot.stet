// A shot is the part of the page that's in sight. The game's comes from camera.stet, the
// workshop's from lens.stet and the reveal's from turntable.stet.
import ../rules/space { Point }
import ./pen { Spot, spot_of }

pub data Extent { width: F64, height: F64 }

pub data Shot { center: Spot, extent: Extent }

pub fn Shot.view_box(self) -> Text {
  Extent { width, height } = @extent
  corner = @center.moved(-width / 2.0, -height / 2.0)
  "{corner.pair()} {width.round_to(2)} {height.round_to(2)}"
}

// The least that shows all of some spots, with a margin. With none, it shows the origin.
pub fn Shot.around_spots(spots: [Spot], margin: F64 = 0.0) -> Shot {
  var low = spots.first() else Spot { x: 0.0, y: 0.0 }, high = low
  for spot in spots {
    low = Spot { x: min(low.x, spot.x), y: min(low.y, spot.y) }
    high = Spot { x: max(high.x, spot.x), y: max(high.y, spot.y) }
  }

  extent = Extent { width: high.x - low.x + 2.0 * margin, height: high.y - low.y + 2.0 * margin }
  Shot { center: low.toward(high, 0.5), extent }
}

pub fn Shot.around(points: [Point], margin: F64 = 0.0) -> Shot {
  Shot.around_spots(points.map(spot_of), margin: margin)
}

pub fn Shot.toward(self, other: Shot, share: F64) -> Shot {
  width = @extent.width + (other.extent.width - @extent.width) * share
  extent = Extent { width, height: width * @extent.height / @extent.width }
  Shot { center: @center.toward(other.center, share), extent }
}
