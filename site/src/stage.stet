// The picture of the room, with whoever is in it.
import ./art/figures { Figure }
import ./art/parrot { Parrot, Perch, Pose }
import ./art/props { Props }
import ./art/room { Room }
import ./bubbles { Bubbles }
import ./house
import ./lines { Line }
import ./pacing
import ./people { Person, Reaction }

// He holds the pose of the last thing that he did.
live last_pose = pacing.exchange.filter_map(pose_for).last() else Pose.idle
live pose = if house.now.is_covered { Pose.covered } else { @last_pose }

table pose_for(line: Line) -> Pose? {
  :remark(_)                          => some(:performing)
  :retort(_) or :answer(:praise)      => some(:smug)
  :answer(_)                          => some(:innocent)
  :aside(:alibi) or :aside(:denial) or :aside(:frightened) => some(:innocent)
  :aside(_) or :uptake(:picked_up(_)) => some(:listening)
  :towel(_)                           => some(:idle)
  else                                => none
}

live reaction: Reaction? = pacing.exchange.filter_map(reaction_in).last()

fn reaction_in(line: Line) -> Reaction? {
  match line {
    :retort(it) => it.reaction()
    :reply(:storms_out) => :uproar
    else => none
  }
}

pub view Stage() {
  <div class="stage" class.with-visitor={house.now.scene.visitor() is not none}>
    <svg
      viewBox="0 0 960 520"
      role="img"
      aria-label={
        if house.now.is_covered { "Gerald under the tea towel" } else { "Gerald on his perch" }
      }
    >
      <Room scene={house.now.scene}/>
      <g transform="translate(480 336)">
        <Perch/>
        <Parrot pose={@pose}/>
      </g>
      if house.now.scene.audience is some(audience) { <Cast audience={audience}/> }
      <Props scene={house.now.scene}/>
    </svg>
    <Bubbles/>
  </div>
}

view Cast(audience: Person) {
  // The speaker is mortified whenever the audience is shocked.
  live mortified: Reaction? = if @reaction is some(:gasp | :uproar) { :gasp } else { none }

  <g transform="translate(290 244)">
    <Figure
      person={house.now.scene.speaker}
      reaction={@mortified}
      has_phone={house.now.scene == :phone}
    />
  </g>
  if not pacing.shown.has(:walkout) {
    <g transform="translate(676 244) scale(-1 1)">
      <Figure person={audience} reaction={@reaction}/>
    </g>
  }
}
