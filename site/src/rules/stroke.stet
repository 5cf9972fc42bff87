// A stroke that's being drawn.
import ./cloud { Cloud }
import ./drop { Drop }
import ./opening
import ./sunbeam { Sunbeam }
import ./vector { Vector }

// The opening stroke has a cloud too, but draws itself.
pub type Stroke = cloud(Cloud) | sunbeam(Sunbeam) | opening(Cloud)

pub fn Stroke.is_by_hand(self) -> Bool { self is not :opening(_) }

// Follows the artist's hand.
pub fn Stroke.move_to(edit self, to: Vector, tick: Int) -> List<Drop> {
  match edit self {
    :cloud(cloud) => cloud.move_to(to, tick)
    :sunbeam(beam) => beam.move_to(to, tick)
    :opening(_) => []
  }
}

// Lets one tick pass, and gives none if the stroke has ended by itself. A sunbeam that's held still
// sends no more light.
pub fn Stroke.pass_tick(edit self, tick: Int) -> List<Drop>? {
  match edit self {
    :cloud(cloud) => cloud.linger(tick)
    :sunbeam(_) => List<Drop>()
    :opening(cloud) => {
      drops = cloud.move_to(try opening.position(tick), tick)
      drops + cloud.linger(tick)
    }
  }
}
