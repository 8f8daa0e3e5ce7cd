// The people who may come to the door, and how far each has got with the parrot.
import icons { Icon }
import ./art/figures { Portrait }
import ./house
import ./people { Person }
import ./scenes { Scene }

const excuse = "Stormed out yesterday"

pub view VisitorButton(scene: Scene, visitor: Person, on.choose) {
  live is_away = house.now.is_boycotted(scene)

  <button
    class="plain visitor"
    aria-label={scenes.invitation(scene)}
    aria-description={if @is_away { some(excuse) } else { none }}
    disabled={@is_away}
    on.click={on.choose()}
  >
    <span class="face"><Portrait person={visitor}/></span>
    <span class="about">
      <b>{visitor.title}</b>
      if @is_away { <small class="excuse">{excuse}</small> } else { <small>{visitor.role}</small> }
      <TrustMeter person={visitor}/>
    </span>
  </button>
}

pub view VisitInProgress(visitor: Person) {
  <div class="visit">
    <b>"His trust"</b>
    <TrustMeter person={visitor}/>
    if house.now.stranger() is none {
      "He’ll talk in front of {visitor.title}"
      if house.now.is_covered { ", once he’s uncovered." } else { "." }
    } else {
      <button
        class="small"
        disabled={not house.now.can_offer_cracker()}
        on.click={house.offer_cracker()}
      >
        <Icon name={icons.cookie}/>
        "Have {visitor.title} offer a cracker"
      </button>
    }
  </div>
}

view TrustMeter(person: Person) {
  live points = house.now.trust.points(person)

  <span
    class="meter"
    class.full={house.now.trust.trusts(person)}
    role="img"
    aria-label="Trust: {@points} of {person.wariness}"
  >
    for pip in 0..person.wariness { <span class.earned={pip < @points}></span> }
  </span>
}
