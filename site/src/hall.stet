// The listening spot behind the door, which takes the stage's place while the room is empty.
import icons { Icon }
import ./art/door { ClosedDoor, Keyhole }
import ./art/parrot { Parrot, Perch }
import ./art/room { Room }
import ./house
import ./pacing
import ./quotes { Quote, Sources }

const time_per_word = 400ms

pub view Hall() {
  var is_listening = false

  live latest: Int? = if pacing.shown.last() is some(:mutter(id)) { id } else { none }
  live is_over = house.now.unheard.is_empty()

  // How long to leave the latest mutter before the next, so that it can be read and heard out.
  fn pause(at_least: Duration) -> Duration {
    id = @latest else return at_least
    max(time_per_word * house.now.memory.words(id).size, at_least)
  }

  task listen {
    run while @is_listening and not @is_over

    await sleep(pause(600ms))
    loop {
      house.overhear_next()

      // A splice takes longer to read, since it comes with its sources.
      is_splice = @latest is some(id) and house.now.memory.is_spliced(id)
      await sleep(pause(if is_splice { 4s } else { 2200ms }))
    }
  }

  <div class="hall" tabindex="-1">
    if @is_listening {
      <Peephole is_muttering={@latest is not none}/>
      <Overheard latest={@latest} is_over={@is_over}/>
    } else {
      <svg
        viewBox="0 0 960 520"
        preserveAspectRatio="xMidYMid slice"
        role="img"
        aria-label="A closed door"
      >
        <ClosedDoor/>
      </svg>
      <button class="listen" autofocus on.click={@is_listening = true}>
        <Icon name={icons.ear}/>
        "Listen at the door"
      </button>
    }
  </div>
}

view Peephole(is_muttering: Bool) {
  <svg
    viewBox="0 0 960 520"
    preserveAspectRatio="xMidYMid slice"
    role="img"
    aria-label="Gerald, seen through the keyhole"
  >
    <g transform="translate(480 210) scale(1.4) translate(-484 -240)">
      <Room scene={house.now.scene}/>
      if house.now.scene.hour == :night {
        <rect fill="#1a2050" opacity="0.4" width="960" height="520"/>
      }
      <g transform="translate(480 336)">
        <Perch/>
        <Parrot pose={if is_muttering { :muttering } else { :idle }}/>
      </g>
    </g>
    <Keyhole/>
  </svg>
}

view Overheard(latest: Int?, is_over: Bool) {
  <div class="overheard">
    if latest is some(id) {
      <p class="murmur" key={id} aria-hidden="true"><Quote id={id}/>"…"</p>
      <div class="evidence" key={id} role="group" aria-label="Where he got it" tabindex="0">
        <h3>
          if house.now.memory.is_spliced(id) { "He has joined" } else { "He got that from" }
        </h3>
        <Sources id={id}/>
      </div>
    }
    <p class="progress">
      if not is_over {
        "Shh. There’s more coming…"
      } else if latest is none {
        "Not a peep. He has nothing to practice yet."
      } else {
        "That’s the last of it, for now."
      }
    </p>
  </div>
}
