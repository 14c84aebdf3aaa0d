// What the keeper receives for a finished calendar.
import browser
import icons { Icon }
import widgets/dialog { Dialog }
import ./atlas { WorldNumber }
import ./game
import ./seals { Seals }
import ./tablet { Tablet }
import ./words

// The tablet waits to be asked for, so that the last slide can be watched and then tinkered with.
pub view Reward() {
  var is_open = false

  <button class="primary receive" on.click={@is_open = true}>"Receive your tablet"</button>
  if @is_open { <Presentation on.close={@is_open = false}/> }
}

view Presentation(on.close) {
  spare = game.calendar.decree_count() - game.fewest

  <Dialog class="presentation" aria-label="Your tablet" on.close={on.close()}>
    <Tablet world={game.world} calendar={game.calendar} seals={game.seals}/>
    <p class="praise">
      <Seals count={game.seals}/>
      if spare == 0 {
        "No keeper could have done it in fewer decrees."
      } else {
        "Every festival is kept, though you could save {words.decrees(spare)}."
      }
    </p>
    <div class="choices">
      <button class="ghost" on.click={on.close()}>"Back to the spiral"</button>
      <button class="ghost" on.click={save_tablet()}>
        <Icon name={icons.download}/>"Save the tablet"
      </button>
      if WorldNumber.of(game.number + 1) is some(next) {
        <button
          class="primary"
          autofocus
          on.click={
            on.close()
            game.visit(next)
          }
        >
          "Next world"
        </button>
      }
    </div>
  </Dialog>
}

fn save_tablet() {
  tablet = document.element("svg#tablet")
  drawing = XMLSerializer().serialize_to_string(tablet)
  Files.download(File([drawing], "{game.world.name}.svg", type: "image/svg+xml"))
}
