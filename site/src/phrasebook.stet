// The list of his phrases, in full and as a reminder beside the room.
import extra/data_table { DataTable }
import widgets/dialog
import ./house
import ./pacing
import ./quotes { Quote }
import ./repertoire { Entry }

const reminders = 4

live entries =
  repertoire.entries(house.now.memory, house.now.training, house.now.overheard, pacing.performed)

live secrets = house.now.memory.remembered().size - @entries.size

pub view Phrasebook() {
  live columns = [
    data_table.column("phrase", "Phrase"),
    data_table.column("origin", "How he got it", filter: true),
    data_table.column("rehearsed", "Rehearsed", numeric: true),
    data_table.column("performed", "Performed", numeric: true),
    data_table.column("favorite", "Favorite"),
    data_table.column("banned_with", "Banned with"),
    data_table.actions_column("Forget", width: 128),
  ]
  live table = data_table.table(@entries, entry => "{entry.id}", @columns)

  <section class="phrasebook" tabindex="-1">
    <h2>"What Gerald knows"</h2>
    <p>
      "Every word here was typed in his hearing, and every two neighboring words were once heard together."
      if @secrets > 0 {
        <b class="secrets">" He’s keeping {@secrets.with_noun("splice", "splices")} to himself."</b>
      }
    </p>
    if not house.now.training.favorites.is_empty() { <Favorites/> }
    <WhyNotForget/>
    <DataTable table={@table} label="Phrases" empty="He hasn’t picked up anything yet.">
      view cell(entry, field) {
        if field == "phrase" {
          <span class="phrase"><Quote id={entry.id}/></span>
        } else if field == "actions" {
          <ForgetButton entry={entry}/>
        } else {
          "{@table.cell_text(entry, field)}"
        }
      }
    </DataTable>
  </section>
}

var asked_about: Entry? = none

action ask_to_forget(entry: Entry) {
  skip if running

  @asked_about = entry
  if await dialog.confirm(
    "Forget “{entry.phrase}”?",
    detail: "He’ll stop saying it. Any splices and clippings that came from it will stay. To teach it again, say it as a whole sentence.",
    accept: "Yes, forget it",
    decline: "No, keep it",
    is_destructive: true,
  ) {
    house.forget(entry.id)
  }
}

// Another tab can play on while the question is open, or start over and give its id to a new
// phrase.
task withdraw_question {
  run while @asked_about is some(it)
    and not (house.now.can_forget(it.id) and house.now.memory.text(it.id) == it.phrase)

  ask_to_forget.stop()
}

view ForgetButton(entry: Entry) {
  <button
    class="forget"
    aria-description={entry.phrase}
    disabled={not house.now.can_forget(entry.id)}
    on.click={ask_to_forget(entry)}
  >
    "Forget it"
  </button>
}

view WhyNotForget() {
  if house.now.scene.is_empty() {
    if not @entries.is_empty() {
      <p class="why-not">"He can’t forget anything while he’s alone."</p>
    }
  } else if house.now.open_remark() is not none {
    <p class="why-not">"He can’t forget his latest remark while it can still be answered."</p>
  }
}

// They could be on any page of the table, and it doesn't show which will be the next to go.
view Favorites() {
  <p class="favorites">
    "His favorites, with the latest last: "
    for at, id in house.now.training.favorites key id {
      if at > 0 { ", " }
      <q><Quote id={id}/></q>
    }
  </p>
}

pub view LatestPhrases() {
  if @entries.is_empty() {
    <HowToPlay/>
  } else {
    <aside aria-label="His latest phrases">
      <h3>"His latest phrases"</h3>
      <ul>
        for entry in @entries[..min(reminders, @entries.size)] {
          <li>
            <span class="phrase"><Quote id={entry.id}/></span>
            if entry.rehearsed == 0 { <small>" needs practice"</small> }
          </li>
        }
      </ul>
    </aside>
  }
}

view HowToPlay() {
  <div class="how-to-play">
    <h3>"How to keep a parrot"</h3>
    <ol>
      <li><b>"Talk."</b>" He collects what you type."</li>
      <li><b>"Leave."</b>" He practices, and splices phrases where they share a word."</li>
      <li><b>"Come home."</b>" He waits for the worst moment to say them."</li>
      <li><b>"Have people round."</b>" Can he drive all eight to uproar?"</li>
    </ol>
  </div>
}
