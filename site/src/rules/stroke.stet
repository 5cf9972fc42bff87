// A stroke that's being drawn, with either kind of brush.
import ./cloud { Cloud }
import ./drop { Drop }
import ./sunbeam { Sunbeam }
import ./vector { Vector }

pub type Stroke = cloud(Cloud) | sunbeam(Sunbeam)

pub fn Stroke.move_to(edit self, to: Vector, tick: Int) -> List<Drop> {
  match edit self {
    :cloud(cloud) => cloud.move_to(to, tick)
    :sunbeam(beam) => beam.move_to(to, tick)
  }
}

// Lets one tick pass. A sunbeam that's held still sends no more light.
pub fn Stroke.linger(edit self, tick: Int) -> List<Drop> {
  match edit self {
    :cloud(cloud) => cloud.linger(tick)
    :sunbeam(_) => []
  }
}
