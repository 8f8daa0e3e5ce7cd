// The room, which is 960 units wide and 520 high. The floor meets the wall at 440.
import ../scenes { Scene }

pub view Room(scene: Scene) {
  <g class="room {scene.hour.name}">
    <Walls/>
    <GardenWindow/>
    <Kitchen/>
    <FrontDoor is_open={scene.visitor() is not none or scene == :leaving}/>
    <ellipse fill="#2f6b66" cx="480" cy="492" rx="300" ry="34"/>
    <ellipse class="rug-trim" cx="480" cy="492" rx="280" ry="26"/>
  </g>
}

view Walls() {
  <defs>
    <pattern id="wallpaper" width="64" height="72" patternUnits="userSpaceOnUse">
      <rect fill="#f0d9a4" width="64" height="72"/>
      <rect fill="#edd296" width="32" height="72"/>
      <path fill="#dfbb76" d="M16 8q8 10 0 22q-8-12 0-22M48 44q8 10 0 22q-8-12 0-22"/>
    </pattern>
  </defs>
  <rect fill="url(#wallpaper)" width="960" height="440"/>
  <rect fill="#7fa89a" y="346" width="960" height="94"/>
  for x in 0..960 by 40 { <rect fill="#739c8e" x={x} y="346" width="2" height="94"/> }
  <path fill="#fcf6e8" d="M0 340h960v8H0ZM0 428h960v14H0Z"/>
  <rect fill="#a96f43" y="442" width="960" height="78"/>
  <path stroke="#96603a" stroke-width="2" d="M0 462h960M0 488h960M120 442v20M70 488v32M860 462v26"/>
  <g transform="translate(690 104)">
    <Duck/>
    <g transform="translate(52 -26) scale(0.85)"><Duck/></g>
    <g transform="translate(98 -50) scale(0.7)"><Duck/></g>
  </g>
}

view Duck() {
  <path fill="#9b6a45" d="M-22 8Q-4-6 14-4Q12 12-22 8ZM-4 0L-14-24Q4-18 6-2Z"/>
  <path fill="#2f6b66" d="M10-2l10-10a5 5 0 1 1 4 7l-10 7Z"/>
  <path fill="#e8a23a" d="M28-13l9 1l-8 4Z"/>
}

view GardenWindow() {
  <path class="sky" d="M384 322V170a96 96 0 0 1 192 0V322Z"/>
  <circle class="sun" cx="530" cy="146" r="20"/>
  <path class="stars" d="M420 150h0M446 112h0M500 104h0M410 206h0M556 200h0M462 158h0"/>
  <path class="hedge" d="M384 322V282q20-26 44-6q22-24 48 0q26-28 54-2q24-20 46 4V322Z"/>
  <path class="frame" d="M384 322V170a96 96 0 0 1 192 0V322ZM384 170H576M480 74V170"/>
  <rect fill="#fcf6e8" x="368" y="320" width="224" height="10" rx="3"/>
  <path
    fill="#d9774b"
    d="M352 62h62q-4 130-42 190q14 40 12 84h-32ZM608 62h-62q4 130 42 190q-14 40-12 84h32Z"
  />
  <path
    class="folds"
    d="M372 66q0 110-12 184M392 66q-4 110-26 184M588 66q0 110 12 184M568 66q4 110 26 184"
  />
  <rect fill="#7a4a2b" x="340" y="56" width="280" height="8" rx="4"/>
}

view Kitchen() {
  <rect fill="#7a4a2b" x="14" y="196" width="124" height="7" rx="2"/>
  <path fill="#2f6b66" d="M34 196q-10-30 16-32q22 0 20 18l12-12l3 3l-15 23Z"/>
  <rect fill="#fcf6e8" x="98" y="168" width="24" height="28" rx="4"/>
  <rect fill="#c22d26" x="96" y="164" width="28" height="7" rx="2"/>
  <rect fill="#e9e0c8" y="332" width="166" height="122"/>
  <path class="cupboards" d="M12 348h64v92H12ZM88 348h64v92H88ZM66 380v18M98 380v18"/>
  <rect fill="#7a4a2b" y="322" width="174" height="12" rx="3"/>
  <rect fill="#c5ced1" x="56" y="276" width="76" height="46" rx="14"/>
  <path fill="#eef3f4" d="M66 286h8v26h-8Z"/>
  <path fill="#3a2f2c" d="M130 290h10v6h-10ZM60 318h68v5H60Z"/>
  <rect fill="#c22d26" x="180" y="222" width="34" height="56" rx="9"/>
  <circle fill="#fcf6e8" cx="197" cy="256" r="11"/>
  <circle class="dial" cx="197" cy="256" r="7"/>
}

view FrontDoor(is_open: Bool) {
  <rect fill="#fcf6e8" x="788" y="150" width="148" height="292"/>
  if is_open {
    <rect class="sky" x="800" y="162" width="124" height="280"/>
    <path class="hedge" d="M800 442V350q24-26 48-4q30-26 76 4V442Z"/>
    <path fill="#27598f" d="M924 162L880 144V470L924 442Z"/>
    <circle fill="#e8b84a" cx="888" cy="316" r="6"/>
  } else {
    <rect fill="#2f69a8" x="800" y="162" width="124" height="280"/>
    <path class="sky" d="M824 230a38 38 0 0 1 76 0Z"/>
    <path
      fill="#27598f"
      d="M818 250h38v66h-38ZM868 250h38v66h-38ZM818 356h38v66h-38ZM868 356h38v66h-38Z"
    />
    <rect fill="#e8b84a" x="840" y="330" width="44" height="11" rx="2"/>
    <circle fill="#e8b84a" cx="810" cy="316" r="6"/>
  }
}
