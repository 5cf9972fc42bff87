// The vapor that rises where light dries something. It's only for show.
import ./drop { Drop }
import ./figure { Figure }
import ./ground { Ground, center_of, hollows_around }
import ./vector { Vector }

pub const wisp_ticks = 60

pub data Wisp { spot: Vector, born: Int }

// A wisp for each of these drops that's about to dry a hollow.
pub fn wisps_from(drops: [Drop], ground: Ground, figures: [Figure], tick: Int) -> List<Wisp> {
  drops.filter_map(drop => {
    if not drop.is_glint() { return none }
    nearby = hollows_around(drop.x, drop.y, drop.spread)
    dried = try nearby.first_where(hollow => ground.would_dry(hollow, drop, figures))
    Wisp { spot: center_of(dried), born: tick }
  })
}
