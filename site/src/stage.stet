// The picture of the room, with whoever is in it.
import ./art/parrot { Parrot, Perch, Pose }
import ./art/room { Room }
import ./house
import ./lines { Line }

// The lines since the player last spoke, which are the ones that the picture shows.
live exchange: List<Line> =
  house.shown[(house.shown.find_last_where(line => line is :typed(_)) else 0)..]

// He holds the pose of the last thing that he did.
live pose = @exchange.filter_map(pose_for).last() else Pose.idle

table pose_for(line: Line) -> Pose? {
  :remark(_)                          => some(:performing)
  :retort(_)                          => some(:smug)
  :aside(:alibi) or :aside(:denial) or :aside(:frightened) => some(:innocent)
  :aside(_) or :uptake(:picked_up(_)) => some(:listening)
  else                                => none
}

pub view Stage() {
  <div class="stage">
    <svg
      viewBox="0 0 960 520"
      preserveAspectRatio="xMidYMax slice"
      role="img"
      aria-label="Gerald on his perch"
    >
      <Room scene={house.now.scene}/>
      <g transform="translate(480 336)">
        <Perch/>
        <Parrot pose={@pose}/>
      </g>
    </svg>
  </div>
}
