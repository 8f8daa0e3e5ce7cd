// The list of his phrases, in full and as a reminder beside the room.
import extra/data_table { DataTable }
import ./house
import ./quotes { Quote }
import ./repertoire

const reminders = 4

live entries =
  repertoire.entries(house.now.memory, house.now.training, house.now.overheard, house.performed)

live secrets = house.now.memory.remembered().size - @entries.size

pub view Phrasebook() {
  live columns = [
    data_table.column("phrase", "Phrase"),
    data_table.column("origin", "How he got it", filter: true),
    data_table.column("rehearsed", "Rehearsed", numeric: true),
    data_table.column("performed", "Performed", numeric: true),
    data_table.column("favorite", "Favorite"),
    data_table.column("banned_with", "Banned with"),
  ]
  live table = data_table.table(@entries, entry => "{entry.id}", @columns)

  <section class="phrasebook">
    <h2>"What Gerald knows"</h2>
    <p>
      "Every word here was typed in his hearing, and every two neighboring words were once heard together."
      if @secrets > 0 {
        <b class="secrets">" He’s keeping {@secrets.with_noun("splice", "splices")} to himself."</b>
      }
    </p>
    if not house.now.training.favorites.is_empty() { <Favorites/> }
    <DataTable table={@table} label="Phrases" empty="He hasn’t picked up anything yet.">
      view cell(entry, field) {
        if field == "phrase" {
          <span class="phrase"><Quote id={entry.id}/></span>
        } else {
          "{@table.cell_text(entry, field)}"
        }
      }
    </DataTable>
  </section>
}

// They could be on any page of the table, and it doesn't show which will be the next to go.
view Favorites() {
  <p class="favorites">
    "His favorites, with the latest last: "
    for at, id in house.now.training.favorites key id {
      if at > 0 { ", " }
      <q><Quote id={id}/></q>
    }
  </p>
}

pub view LatestPhrases() {
  if @entries.is_empty() {
    <HowToPlay/>
  } else {
    <aside aria-label="His latest phrases">
      <h3>"His latest phrases"</h3>
      <ul>
        for entry in @entries[..min(reminders, @entries.size)] {
          <li>
            <span class="phrase"><Quote id={entry.id}/></span>
            if entry.rehearsed == 0 { <small>" needs practice"</small> }
          </li>
        }
      </ul>
    </aside>
  }
}

view HowToPlay() {
  <div class="how-to-play">
    <h3>"How to keep a parrot"</h3>
    <ol>
      <li><b>"Talk."</b>" He collects what you type."</li>
      <li><b>"Leave."</b>" He practices, and splices phrases where they share a word."</li>
      <li><b>"Come home."</b>" He waits for the worst moment to say them."</li>
      <li><b>"Have people round."</b>" Can he drive all eight to uproar?"</li>
    </ol>
  </div>
}
