// The dialog in which the picture gets its caption, and is saved.
import browser
import icons { Icon }
import storage
import widgets/dialog
import ./paint/front_page { page_width, paint_front_page, paint_story }
import ./paint/pen { Pen, keep_painted, new_sheet, pixel_width }
import ./rules/story { OwnWords, Story, stories }
import ./studio

live own_words = storage.slot("words", OwnWords {})

fn story_at(turn: Int, drafts: [Story]) -> Story {
  if turn < drafts.size { drafts[turn] } else { @own_words.value.over(drafts[0]) }
}

pub view Newsroom(on.close) {
  // The photographer waits for any rain that's still in the air.
  var scene = studio.timeline.world.after_the_rain()
  var drafts = stories(@scene)

  // The stories go round, and the artist's own has its turn after the last draft.
  var turn = if @own_words.value.is_empty() or @own_words.value.are_set_aside {
    0
  } else {
    @drafts.size
  }

  var story = story_at(@turn, @drafts)
  var notice = ""

  fn spin() {
    @turn = (@turn + 1) % (@drafts.size + if @own_words.value.is_empty() { 0 } else { 1 })
    @story = story_at(@turn, @drafts)
    is_draft = @turn < @drafts.size
    @own_words.change(it => it.are_set_aside = is_draft)
  }

  fn keep_words(typed: OwnWords) {
    @turn = @drafts.size
    @own_words.change(it => it = OwnWords {
      headline: typed.headline else it.headline,
      caption: typed.caption else it.caption,
    })
  }

  // The photograph is slow to paint, so only the story is painted again as it changes.
  fn paint_proof(pen: Pen) {
    await next_draw()
    paint_front_page(pen, pixel_width(pen.canvas), @scene.ground, @story)
    loop {
      shown = copy @story
      await until @story != shown
      @notice = ""
      paint_story(pen, @story)
    }
  }

  fn save() {
    pen = new_sheet()
    paint_front_page(pen, 2 * page_width, @scene.ground, @story)
    if await pen.canvas.blob("image/png") is some(picture) {
      Files.download(File([picture], "titan-tribune.png", type: "image/png"))
      @notice = "It's in your downloads, as titan-tribune.png."
    } else {
      @notice = "This browser couldn't make the picture."
    }
  }

  <dialog.Dialog class="newsroom" aria-labelledby="newsroom" on.close={on.close()}>
    <canvas
      id="proof"
      role="img"
      aria-label="The front page"
      on.mount={await keep_painted(element, pen => await paint_proof(pen))}
    ></canvas>
    <form on.submit={await save()}>
      <h2 id="newsroom">"Hold the front page"</h2>
      <label>
        "Headline"
        <input
          maxlength="50"
          value={edit @story.headline}
          on.input={keep_words(OwnWords { headline: value })}
        />
      </label>
      <label>
        "Caption"
        <textarea
          maxlength="260"
          rows="6"
          value={edit @story.caption}
          on.input={keep_words(OwnWords { caption: value })}
        ></textarea>
      </label>
      <button type="button" class="spin" on.click={spin()}>
        <Icon name={icons.refresh_cw}/>"Spin it another way"
      </button>
      <p role="status">{@notice}</p>
      <button class="primary" autofocus><Icon name={icons.download}/>"Save the photograph"</button>
      <button type="button" on.click={on.close()}>"Back to Titan"</button>
    </form>
  </dialog.Dialog>
}
