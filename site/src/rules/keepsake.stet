// What's kept of a picture from one visit to the next.
import codec
import json { Json }
import ./crew { Crew }
import ./ground { Ground }
import ./world { World }

// `levels` has a byte for each hollow, in base64, and `falls` has a count for each probe.
pub data Keepsake { levels: Text = "", falls: List<u32> = [] }
pub Keepsake is Json

pub fn Keepsake.of(world: World) -> Keepsake {
  // A panic here would end all saving.
  claim never panics

  Keepsake {
    levels: codec.base64(world.ground.levels),
    falls: world.crew.probes.map(probe => u32(probe.falls.clamp(0, u32.max_value()))),
  }
}

// Returns none if there's no picture in it, or it's damaged.
pub fn Keepsake.world(self, seed: Int) -> World? {
  ground = try Ground.from_levels(try codec.from_base64(@levels))
  var crew = Crew(seed)
  crew.set_falls(@falls)
  World(ground, crew)
}

pub proof fn a_keepsake_has_every_puddle(kept: World, seed: Int) {
  claim if Keepsake.of(kept) returns keepsake {
    keepsake.world(seed) is some(restored) and restored.ground == kept.ground
  }
}
