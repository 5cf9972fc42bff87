// Builds the figure of a character in a pose. Parts are laid out around the hips, facing right.
// None is thinner than the gap between hollows, so that even an aerial shows in a silhouette.
import ./cast { Character }
import ./figure { Figure, Finish, Part }
import ./pose { Limb, Pose }
import ./vector { Vector, xy }

// How far a standing probe's soles are below its hips.
pub const hip_height = 66.0

// No part of a probe is further than this from its hips, in any pose.
pub const longest_reach = 120.0

pub table Facing | sign: F64 {
  left           | -1.0
  right          | 1.0
}

// Everything that decides which hollows a probe covers.
pub data Stance { hips: Vector, facing: Facing, pose: Pose }

// Finds where a point of the body is in the picture.
pub fn Stance.place(self, point: Vector) -> Vector {
  turned = point.rotated(@pose.tilt)
  @hips + xy(turned.x * @facing.sign, turned.y)
}

pub fn figure_of(character: Character, stance: Stance) -> Figure {
  (pose, shoulder) = (stance.pose, shoulder_of(character))
  var parts = arm(xy(-shoulder.x, shoulder.y), pose.back_arm, has_dipstick: false)
  parts.append(arm(shoulder, pose.front_arm, has_dipstick: true))
  parts.append(leg(xy(-9, 0), pose.back_leg))
  parts.append(leg(xy(9, 0), pose.front_leg))
  parts.append(body_of(character))
  for edit part in parts {
    part.corners = part.corners.map(corner => stance.place(corner))
  }

  Figure(stance.hips, parts)
}

fn leg(hip: Vector, limb: Limb) -> List<Part> {
  knee = hip + xy(0, 30).rotated(-limb.swing)
  ankle = knee + xy(0, 30).rotated(-limb.swing - limb.bend)
  toe = ankle + xy(16, 0).rotated(-limb.swing - limb.bend)
  [rod(hip, knee, 6, :metal), rod(knee, ankle, 5.5, :metal), rod(ankle, toe, 7.5, :paint)]
}

fn arm(shoulder: Vector, limb: Limb, has_dipstick: Bool = false) -> List<Part> {
  elbow = shoulder + xy(0, 26).rotated(-limb.swing)
  forearm = xy(0, 21).rotated(-limb.swing - limb.bend)
  hand = elbow + forearm
  var parts: List<Part> = [rod(shoulder, elbow, 5, :metal), rod(elbow, hand, 5, :metal)]
  if has_dipstick { parts.push(rod(hand, hand + forearm, 4.2, :foil)) }
  parts.push(disc(hand, 8, :paint))
  parts
}

table shoulder_of(character: Character) -> Vector {
  :huggins => xy(26, -15)
  :doris   => xy(16, -24)
  :major   => xy(24, -26)
  :spud    => xy(28, -26)
  :brolly  => xy(20, -18)
}

// The center and the radius of each eye. Eyes are painted on the body, and add nothing to its
// outline.
pub table eyes_of(character: Character) -> List<(Vector, F64)> {
  :huggins => [(xy(-5, -61), 9.0), (xy(13, -61), 9.0)]
  :doris   => [(xy(3, -20), 12.0)]
  :major   => [(xy(-6, -46), 8.0), (xy(14, -46), 10.0)]
  :spud    => [(xy(-5, -36), 12.0), (xy(17, -33), 9.0)]
  :brolly  => [(xy(-6, -17), 8.0), (xy(10, -17), 8.0)]
}

table body_of(character: Character) -> List<Part> {
  :huggins => saucer()
  :doris   => dish_on_a_stalk()
  :major   => winged_box()
  :spud    => whiskered_ball()
  :brolly  => capsule_with_parachute()
}

fn saucer() -> List<Part> {
  [
    rod(xy(-4, -80), xy(-8, -96), 4.2, :metal),
    disc(xy(-8, -98), 8, :paint),
    disc(xy(0, -54), 30, :paint),
    plate([xy(-44, -38), xy(44, -38), xy(13, 0), xy(-13, 0)], :foil),
    rod(xy(-50, -42), xy(50, -42), 8, :metal),
  ]
}

fn dish_on_a_stalk() -> List<Part> {
  [
    rod(xy(0, -30), xy(4, -98), 5, :metal),
    disc(xy(4, -100), 8, :foil),
    plate(
      [xy(-42, -84), xy(47, -78), xy(35, -63), xy(15, -55), xy(-13, -57), xy(-32, -67)],
      :paint,
    ),
    rod(xy(0, -22), xy(0, -12), 21, :paint),
  ]
}

fn winged_box() -> List<Part> {
  [
    rod(xy(-20, -56), xy(-38, -72), 5, :metal),
    rod(xy(20, -56), xy(38, -72), 5, :metal),
    plate([xy(-28, -80), xy(-52, -102), xy(-68, -84), xy(-44, -62)], :panel),
    plate([xy(28, -80), xy(52, -102), xy(68, -84), xy(44, -62)], :panel),
    plate([xy(-8, -78), xy(8, -78), xy(8, -62), xy(-8, -62)], :foil),
    plate([xy(-28, -62), xy(28, -62), xy(18, 0), xy(-18, 0)], :paint),
    rod(xy(4, -29), xy(-10, -24), 5.5, :metal),
    rod(xy(4, -29), xy(18, -24), 5.5, :metal),
  ]
}

fn whiskered_ball() -> List<Part> {
  [
    rod(xy(-18, -50), xy(-48, -80), 4.2, :metal),
    rod(xy(-6, -56), xy(-16, -98), 4.2, :metal),
    rod(xy(10, -56), xy(22, -94), 4.2, :metal),
    disc(xy(0, -31), 36, :paint),
  ]
}

fn capsule_with_parachute() -> List<Part> {
  canopy = List.filled_by(9, step => {
    rim = xy(-1, 0).rotated(22.5 * F64(step))
    xy(48.0 * rim.x, -74.0 + 30.0 * rim.y)
  })

  [
    rod(xy(-8, -34), xy(-40, -72), 4.2, :metal),
    rod(xy(8, -34), xy(40, -72), 4.2, :metal),
    plate(canopy, :paint),
    plate([xy(0, -104), xy(9, -92), xy(12, -74), xy(-12, -74), xy(-9, -92)], :metal),
    plate([xy(-11, -36), xy(11, -36), xy(25, 0), xy(-25, 0)], :foil),
  ]
}

fn disc(center: Vector, radius: F64, finish: Finish) -> Part {
  Part { corners: [center], radius, finish }
}

fn rod(from: Vector, to: Vector, radius: F64, finish: Finish) -> Part {
  Part { corners: [from, to], radius, finish }
}

fn plate(take corners: List<Vector>, finish: Finish) -> Part {
  Part { corners, radius: 4.5, finish }
}
