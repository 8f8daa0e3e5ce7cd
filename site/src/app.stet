// The page's frame: its title, and a tab for each of its parts.
import widgets/tabs
import widgets/toasts
import ./controls { Controls }
import ./hall { Hall }
import ./house
import ./phrasebook { Phrasebook }
import ./scrapbook { Scrapbook }
import ./stage { Stage }
import ./transcript { Transcript }

type Part = house | scrapbook | phrasebook

var part = Part.house

fn title(of: Part) -> Text {
  match of {
    :house => "The house"
    :scrapbook if house.clipped.is_empty() => "Scrapbook"
    :scrapbook => "Scrapbook ({house.clipped.size})"
    :phrasebook => "Phrasebook"
  }
}

view Page() {
  <div class="page light">
    <header>
      <h1>"The Parrot " <em>"Denies Everything"</em></h1>
      <tabs.Tabs
        id="parts"
        aria-label="Parts"
        items={Part.all}
        selected={@part}
        on.select={@part = value}
      >
        view label(it) { {title(it)} }
      </tabs.Tabs>
    </header>
    <main>
      <tabs.Panel id="parts">
        match @part {
          :house => <House/>
          :scrapbook => <Scrapbook/>
          :phrasebook => <Phrasebook/>
        }
      </tabs.Panel>
    </main>
    <toasts.ToastList/>
  </div>
}

view House() {
  <div class="house">
    if house.now.scene.is_empty() { <Hall/> } else { <Stage/> }
    <Controls/>
    <Transcript/>
  </div>
}
