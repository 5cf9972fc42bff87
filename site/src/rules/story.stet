// The words that go with a photograph. The figures in them are true, if nothing else is.
import json { Json }
import ./bulletin { maneuver }
import ./ground { Ground, hollow_count, lake_level }
import ./probe { Probe }
import ./world { World }

pub data Story { headline: Text, caption: Text }

// What the artist has typed. A part that's none is left to the newsroom. They're set aside while
// another story has been chosen.
pub data OwnWords { headline: Text? = none, caption: Text? = none, are_set_aside: Bool = false }
pub OwnWords is Json

pub fn OwnWords.is_empty(self) -> Bool { @headline is none and @caption is none }

pub fn OwnWords.over(self, draft: Story) -> Story {
  Story { headline: @headline else draft.headline, caption: @caption else draft.caption }
}

// There's always at least one story to choose from.
pub fn stories(world: World) -> List<Story> {
  claim not result.is_empty()

  wet = world.ground.levels.count(level => level > 0)
  falls = world.crew.probes.sum(probe => probe.falls)
  var found: List<Story> = [if wet == 0 { dry_story() } else { discovery_story(wet, falls) }]
  if hero_story(world.crew.probes) is some(story) { found.push(story) }
  if lake_story(world.ground) is some(story) { found.push(story) }
  found.push(Story {
    headline: "Mission exceeds all expectations",
    caption: "The landing party, seen here upright, poses with its findings. "
      + "Officials confirm that expectations were revised only slightly beforehand.",
  })

  found
}

fn dry_story() -> Story {
  Story {
    headline: "Probes rule out another place",
    caption: "The landing party proudly presents an area with no liquid in it at all, "
      + "which narrows the search considerably.",
  }
}

fn discovery_story(wet: Int, falls: Int) -> Story {
  Story {
    headline: "Liquid found on Titan!",
    caption: "Our gallant probes pose with the {wet.with_noun("puddle", "puddles")} that they found "
      + "in the course of {falls.with_noun("extra landing", "extra landings")}. "
      + "Any dry patches are part of the experiment.",
  }
}

fn hero_story(probes: [Probe]) -> Story? {
  hero = try probes.max_by(probe => probe.falls)
  if hero.falls == 0 { return none }
  mishap = try hero.last_mishap
  Story {
    headline: "Medal for {hero.character.title}",
    caption: "{hero.character.title} has made contact with the surface "
      + "{hero.falls.with_noun("time", "times")}, most recently for {maneuver(mishap.fall)}. "
      + "“It meant to do that,” said a tearful Mission Control.",
  }
}

fn lake_story(ground: Ground) -> Story? {
  percent = ground.levels.count(level => level >= lake_level) * 100 / hollow_count
  if percent == 0 { return none }
  Story {
    headline: "Great lakes charted at last",
    caption: "Lakes of methane cover {percent}% of the landing site, "
      + "according to a survey that was carried out at speed and largely lying down.",
  }
}
