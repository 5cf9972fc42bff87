import test_tabs { css, wait }
import ./artist { dab, is_printed, kept_world, open_studio, saved_picture, sweep }
import ./rules/story { stories }

with test_tabs

test "the photograph includes rain that hasn't landed yet" {
  set_time_limit(120s)
  tab = open_studio()
  tab.click("Downpour")
  sweep(tab, 100, 1000, 200)
  tab.click("Make the front page")
  wait(500ms)
  along = List.filled_by(22, step => F64(122 + 40 * step))
  expect along.count(x => is_printed(tab, x, 258)) >= 10
    and not along.any(x => is_printed(tab, x, 338))
  expect tab.value("Headline") == "Liquid found on Titan!"
}

test "the saved picture is a large PNG, which has the words and the rain in it" {
  set_time_limit(120s)
  tab = open_studio()
  tab.click("Make the front page")
  tab.type("Headline", "Hello")
  tab.type("Caption", "")
  plain = saved_picture(tab)
  expect plain[1..4] == "PNG".bytes and plain.be32(16) == 2400 and plain.be32(20) == 2300
  expect tab.is_visible("It's in your downloads, as titan-tribune.png.")
  tab.type("Caption", "All went well.")
  expect saved_picture(tab) != plain

  tab.click("Back to Titan")
  dab(tab, 500, 300)
  tab.click("Make the front page")
  expect tab.value("Headline") == "Hello" and tab.value("Caption") == "All went well."
  tab.type("Caption", "")
  expect saved_picture(tab) != plain
}

test "the stories go round, and typing one doesn't set off the shortcuts" {
  tab = open_studio()
  tab.click("Make the front page")
  tab.click("Spin it another way")
  expect tab.value("Headline") == "Mission exceeds all expectations"
  tab.press_in("Caption", "4")
  tab.click("Spin it another way")
  expect tab.value("Headline") == "Probes rule out another place"
  tab.press("escape")
  expect not tab.is_visible("Headline") and tab.attribute("Shower", "aria-pressed") == "true"
}

test "the proof shows the headline as it's typed" {
  tab = open_studio()
  tab.click("Make the front page")
  wait(500ms)
  along = List.filled_by(40, step => F64(200 + 17 * step))
  tab.type("Headline", "")
  expect not along.any(x => is_printed(tab, x, -235))
  tab.type("Headline", "Mammoth monsoon")
  expect along.count(x => is_printed(tab, x, -235)) >= 5
}

test "a photograph that's taken while rain hangs is the same as one that's taken afterward" {
  set_time_limit(120s)
  tab = open_studio()
  sweep(tab, 100, 1000, 300)
  tab.click("Make the front page")
  tab.type("Caption", "All went well.")
  early = saved_picture(tab)
  tab.click("Back to Titan")
  wait(14s)
  expect tab.has_text(css("figcaption"), "Everything went according to plan.")
  tab.click("Make the front page")
  expect saved_picture(tab) == early
}

test "typing a headline doesn't leave a wet picture with a dry one's caption" {
  tab = open_studio()
  tab.click("Make the front page")
  tab.type("Headline", "Hello")
  tab.click("Back to Titan")
  dab(tab, 500, 300)
  tab.click("Make the front page")
  expect tab.value("Headline") == "Hello" and tab.value("Caption").contains("puddles")
}

test "whatever the artist hasn't typed is about the picture as it is now" {
  set_time_limit(120s)
  (typed, change) = (each("Headline", "Caption"), each("Downpour", "Undo", "Dry out"))
  tab = open_studio()
  dab(tab, 200, 300)
  tab.click("Make the front page")
  tab.type(typed, "Hello")
  tab.click("Back to Titan")
  tab.click(change)
  if change == "Downpour" { dab(tab, 900, 300) }
  tab.click("Make the front page")
  tab.hide()
  news = stories(kept_world(tab))[0]
  for (field, fresh) in [("Headline", news.headline), ("Caption", news.caption)] {
    expect tab.value(field) == if field == typed { "Hello" } else { fresh }
  }
}

test "a caption that was typed comes round again after a spin" {
  tab = open_studio()
  tab.click("Make the front page")
  tab.type("Caption", "All went well.")
  for _ in 0..3 { tab.click("Spin it another way") }
  expect tab.value("Caption") == "All went well."
}

type Detour = spin | reopen | reload

test "typed words are never more than a round of spins away, whatever comes between" {
  set_time_limit(120s)
  detours = List.filled_by(2, _ => each(Detour.spin, Detour.reopen, Detour.reload))
  tab = open_studio()
  tab.click("Make the front page")
  tab.type("Headline", "Hi")
  tab.type("Caption", "Bye")
  for detour in detours {
    match detour {
      :spin => tab.click("Spin it another way")
      :reopen => tab.press("escape")
      :reload => tab.reload()
    }

    if detour != :spin { tab.click("Make the front page") }
  }

  // A dry picture has two stories of its own. The artist's comes first, unless it was spun away.
  var is_own = List<Bool>()
  for _ in 0..3 {
    is_own.push(tab.value("Headline") == "Hi" and tab.value("Caption") == "Bye")
    tab.click("Spin it another way")
  }

  expect is_own.count(it => it) == 1 and is_own[0] == not detours.has(:spin)
}

test "a long caption with no spaces goes on to a second line" {
  set_time_limit(120s)
  tab = open_studio()
  tab.resize(1280, 800, pixel_ratio: 2.0)
  tab.click("Make the front page")
  tab.type("Caption", "")
  tab.paste("Caption", "WHUMP-".repeat(20))
  wait(500ms)
  expect List.filled_by(60, step => F64(20 + step)).any(x => is_printed(tab, x, 668))
}

test "a line break in a caption is printed as a space" {
  set_time_limit(120s)
  tab = open_studio()
  tab.click("Make the front page")
  tab.type("Caption", "All went\nwell.")
  expect tab.value("Caption") == "All went\nwell."
  broken = saved_picture(tab)
  tab.type("Caption", "All went well.")
  expect saved_picture(tab) == broken
}
