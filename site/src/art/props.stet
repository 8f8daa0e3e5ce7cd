// The things that belong to one scene. They're drawn in front of the people.
import ../scenes { Scene }

pub view Props(scene: Scene) {
  if scene != :phone { <Receiver transform="translate(197 222) rotate(90)"/> }
  match scene {
    :toast => <BurningToast/>
    :phone => {
      <path class="cord" d="M197 278Q204 340 246 282"/>
      <Receiver transform="translate(248 256) rotate(-12)"/>
    }
    :keys => <Keys/>
    :leaving => <Briefcase/>
    :dinner => <DinnerTable/>
    :television => <Television/>
    :lights_out => <rect fill="#1a2050" opacity="0.28" width="960" height="520"/>
    :asleep => <rect fill="#1a2050" opacity="0.35" width="960" height="520"/>
    else => {}
  }
}

view Receiver(transform: Str) {
  <path fill="#8f1f1a" transform={transform} d="M8-27Q-9-30-9 0T8 27V14H0V-14H8Z"/>
}

view BurningToast() {
  <path
    class="flame"
    fill="#f2782b"
    d="M66 276q-8-28 10-46q2 14 9 17q-2-24 14-38q0 22 14 30q3-8 2-14q18 26 7 51Z"
  />
  <path
    class="flame"
    fill="#ffd23c"
    d="M76 276q-4-18 6-28q3 9 9 10q0-14 8-22q2 16 11 22q5 8 2 18Z"
  />
  <path fill="#2b211e" d="M74 277v-14q-4-10 8-10h26q12 0 8 10v14Z"/>
  for puff in 0..5 {
    <circle
      class="smoke"
      cx={80 + puff % 3 * 16}
      cy="226"
      r="20"
      style.animation-delay="{-700 * puff}ms"
    />
  }
}

// Gerald had them all along.
view Keys() {
  <g class="keys">
    <circle cx="528" cy="349" r="10"/>
    <path d="M523 358l-7 26m2-8l-6-2m4 8l-6-2M533 358l5 26m-2-8l7-1m-6 7l7-1"/>
  </g>
}

view Briefcase() {
  <path fill="none" stroke="#4a2c18" stroke-width="5" d="M230 412v-14h24v14"/>
  <rect fill="#7a4a2b" x="204" y="410" width="76" height="54" rx="6"/>
  <path fill="#e8b84a" d="M218 424h8v10h-8ZM258 424h8v10h-8Z"/>
}

view DinnerTable() {
  <path fill="#fcf6e8" d="M226 446H734L770 478V520H190V478Z"/>
  <path class="gingham" d="M190 492H770M190 512H770"/>
  <ellipse fill="#dde6e6" cx="310" cy="462" rx="46" ry="10"/>
  <ellipse fill="#dde6e6" cx="650" cy="462" rx="46" ry="10"/>
  <path
    fill="#6b4423"
    d="M510 432q8-24 26-14q12-14 26 0q18-8 22 14ZM290 462q18-22 40 0ZM630 462q18-22 40 0Z"
  />
  <path fill="#e58f2a" d="M496 430h102v8h-8v18q0 12-12 12h-62q-12 0-12-12v-18h-8Z"/>
  <path class="steam" d="M530 408q-8-10 0-20t0-20M562 408q-8-10 0-20t0-20"/>
}

view Television() {
  <path
    stroke="#3a2f2c"
    stroke-width="5"
    d="M50 480l-10 34M170 480l10 34M110 372L76 330M110 372l40-36"
  />
  <rect fill="#7a4a2b" x="20" y="370" width="180" height="116" rx="14"/>
  <rect fill="#4fa35a" x="32" y="382" width="128" height="92" rx="16"/>
  <path class="pitch" d="M96 382v92M96 410a18 18 0 1 0 1 0ZM32 408h18v40H32M160 408h-18v40h18"/>
  <circle class="ball" fill="white" cx="60" cy="440" r="5"/>
  <circle fill="#e8b84a" cx="180" cy="402" r="8"/>
  <circle fill="#e8b84a" cx="180" cy="428" r="8"/>
}
