// The dialog in which the picture gets its caption, and is saved.
import browser
import icons { Icon }
import widgets/dialog
import ./paint/front_page { page_width, paint_front_page, paint_story }
import ./paint/pen { blank_sheet, pixel_width }
import ./rules/story { OwnWords, stories }
import ./studio

// Words that the artist has typed outlast the dialog, which a stray click can close.
var own_words = OwnWords {}

pub view Newsroom(on.close) {
  // The photographer waits for any rain that's still in the air.
  var scene = studio.timeline.world.after_the_rain()
  var drafts = stories(@scene)
  var draft_number = 0
  var story = @own_words.over(@drafts[0])
  var notice = ""

  fn spin() {
    @draft_number = (@draft_number + 1) % @drafts.size
    @story = @drafts[@draft_number]
    @own_words = OwnWords {}
  }

  fn keep_proof_painted(canvas: HTMLCanvasElement) {
    pen = canvas.get_context("2d") else return
    await next_draw()
    paint_front_page(pen, pixel_width(canvas), @scene.ground)
    loop {
      shown = copy @story
      paint_story(pen, shown)
      await until @story != shown
      @notice = ""
    }
  }

  fn save() {
    pen = blank_sheet(1, 1)
    paint_front_page(pen, 2 * page_width, @scene.ground)
    paint_story(pen, @story)
    if await pen.canvas.blob("image/png") is some(picture) {
      Files.download(File([picture], "titan-tribune.png", type: "image/png"))
      @notice = "It's in your downloads, as titan-tribune.png."
    } else {
      @notice = "This browser couldn't make the picture."
    }
  }

  <dialog.Dialog class="newsroom" aria-labelledby="newsroom" on.close={on.close()}>
    <canvas
      id="proof"
      role="img"
      aria-label="The front page"
      on.mount={await keep_proof_painted(element)}
    ></canvas>
    <form on.submit={await save()}>
      <h2 id="newsroom">"Hold the front page"</h2>
      <label>
        "Headline"
        <input maxlength="50" value={edit @story.headline} on.input={@own_words.headline = value}/>
      </label>
      <label>
        "Caption"
        <textarea
          maxlength="260"
          rows="6"
          value={edit @story.caption}
          on.input={@own_words.caption = value}
        ></textarea>
      </label>
      <button type="button" class="spin" on.click={spin()}>
        <Icon name={icons.refresh_cw}/>"Spin it another way"
      </button>
      <p role="status">{@notice}</p>
      <button class="primary" autofocus><Icon name={icons.download}/>"Save the photograph"</button>
      <button type="button" on.click={on.close()}>"Back to Titan"</button>
    </form>
  </dialog.Dialog>
}
