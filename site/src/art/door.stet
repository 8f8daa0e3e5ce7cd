// The door from the hall's side, and the view through its keyhole.

pub view ClosedDoor() {
  <rect fill="#1f2c38" width="960" height="520"/>
  for x in 0..960 by 64 { <rect fill="#233240" x={x} width="32" height="460"/> }
  <rect fill="#17202a" y="460" width="960" height="60"/>
  <rect fill="#4b5865" x="352" y="28" width="256" height="432"/>
  <rect fill="#24486f" x="368" y="44" width="224" height="410"/>
  <path
    fill="#1d3c5e"
    d="M394 74h72v150h-72ZM494 74h72v150h-72ZM394 310h72v118h-72ZM494 310h72v118h-72Z"
  />
  <rect fill="#ffdf7e" x="368" y="454" width="224" height="6"/>
  <path fill="#ffdf7e" opacity="0.2" d="M368 460H592L690 520H270Z"/>
  <rect fill="#a9812f" x="542" y="232" width="34" height="72" rx="8"/>
  <circle fill="#d9ab4d" cx="559" cy="250" r="12"/>
  <circle fill="#ffdf7e" opacity="0.22" cx="559" cy="283" r="26"/>
  <path fill="#fff3bd" d="M556 283a6 6 0 1 1 6 0l3 13h-12Z"/>
  <Coats/>
}

view Coats() {
  <rect fill="#5a3d28" x="110" y="130" width="170" height="14" rx="4"/>
  <path fill="#6a4a4a" d="M150 138q-34 30-38 200h78q-4-170-40-200Z"/>
  <path fill="#355a58" d="M236 138q-30 30-32 160h66q-4-130-34-160Z"/>
  <path
    fill="none"
    stroke="#7a5a3a"
    stroke-width="6"
    stroke-linecap="round"
    d="M738 380V300q0-16 14-16t14 16"
  />
  <path fill="#7b2f2c" d="M724 326h28l-8 60h-12Z"/>
  <rect fill="#3a4a58" x="708" y="372" width="62" height="96" rx="6"/>
}

// It's drawn over the room, and hides all but the middle.
pub view Keyhole() {
  live outline = "M398 344a162 162 0 1 1 164 0l52 156H346Z"

  <path fill="#14202b" fill-rule="evenodd" d="M0 0H960V520H0Z{@outline}"/>
  <path fill="none" stroke="#a9812f" stroke-width="10" stroke-linejoin="round" d={@outline}/>
}
