// The page's frame: its title, and a tab for each of its parts.
import icons { Icon }
import widgets/dialog
import widgets/tabs
import widgets/toasts
import ./controls { Controls }
import ./game { Game }
import ./hall { Hall }
import ./house
import ./listening
import ./pacing
import ./phrasebook { Phrasebook }
import ./scrapbook { Scrapbook }
import ./stage { Stage }
import ./transcript { Transcript }
import ./voice { BrowserSpeaker, Speaker }

with Speaker = BrowserSpeaker {}

// Nothing erases what he has learned without asking first. The only other new game is the one that
// stands in while no save can be read, and nothing goes around these to the storage.
claim before house.start_over() { dialog.confirm returned true }
claim before house.forget(_) { dialog.confirm returned true }
claim never uses Game.new except [house.start_over, house.saved]

claim never uses Storage.set except [
  house.saved,
  house.play,
  house.start_over,
  listening.slot,
  listening.mark_next_overheard,
  listening.drop_stale_bookmark,
]

// A browser has no lock on its storage, so a save can undo one that another tab has just made. Only
// the moves that the player presses for may save the game.
claim never uses house.play except [
  house.say,
  house.go,
  house.answer,
  house.set_covered,
  house.offer_cracker,
  house.forget,
]

// One move can't bring another with it, such as a line that's said whenever a cracker is offered.
claim never uses Game.say except [house.say]
claim never uses Game.go except [house.go]
claim never uses Game.answer except [house.answer]
claim never uses Game.set_covered except [house.set_covered]
claim never uses Game.offer_cracker except [house.offer_cracker]
claim never uses Game.forget except [house.forget]

type Part = house | scrapbook | phrasebook

var part = Part.house

fn title(of: Part) -> Text {
  match of {
    :house => "The house"
    :scrapbook if pacing.clipped.is_empty() => "Scrapbook"
    :scrapbook => "Scrapbook ({pacing.clipped.size})"
    :phrasebook => "Phrasebook"
  }
}

view Page() {
  <div class="page light">
    <header id="top">
      <h1>"The Parrot " <em>"Denies Everything"</em></h1>
      <tabs.Tabs
        id="parts"
        aria-label="Parts"
        items={Part.all}
        selected={@part}
        on.select={@part = value}
      >
        view label(it) { {title(it)} }
      </tabs.Tabs>
      <Settings/>
    </header>
    <main>
      if house.is_unreadable {
        <p class="alert warning" role="alert">
          "The saved game couldn’t be read, so this is a new one."
        </p>
      }
      <tabs.Panel id="parts">
        match @part {
          :house => <House/>
          :scrapbook => <Scrapbook/>
          :phrasebook => <Phrasebook/>
        }
      </tabs.Panel>
    </main>
    <dialog.ConfirmDialog/>
    <toasts.ToastList/>
  </div>
}

action ask_to_start_over() {
  skip if running

  detail = "Gerald will forget every word, and the scrapbook will be emptied."
  if await dialog.confirm(
    "Start over?",
    detail: detail,
    accept: "Forget it all",
    is_destructive: true,
  ) {
    house.start_over()
    @part = :house
  }
}

view Settings() {
  <div class="settings">
    <button aria-pressed={voice.is_on} on.click={voice.toggle()}>
      <Icon name={if voice.is_on { icons.volume_2 } else { icons.volume_x }}/>
      <span>"Voice"</span>
    </button>
    <button on.click={ask_to_start_over()}>
      <Icon name={icons.rotate_ccw}/>
      <span>"Start over"</span>
    </button>
  </div>
}

view House() {
  <div class="house">
    if house.now.scene.is_empty() { <Hall key={house.occasion}/> } else { <Stage/> }
    <Controls/>
    <Transcript/>
  </div>
}
