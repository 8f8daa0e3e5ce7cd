// The people. Each is drawn facing right, with the middle of the face at the origin.
import ../people { Person, Reaction }

table skin(person: Person) -> Literal {
  :maggie or :gran     => "#f3c7a5"
  :dennis or :landlord => "#efb48f"
  :neighbor            => "#f6d0b8"
  :vicar               => "#96603f"
  :boss                => "#c98d5f"
  :inspector           => "#e2ac84"
}

table clothes(person: Person) -> Literal {
  :maggie    => "#2f8f83"
  :dennis    => "#e58f2a"
  :gran      => "#9b7fc0"
  :neighbor  => "#e0709a"
  :vicar     => "#33323c"
  :landlord  => "#6b5a44"
  :boss      => "#2c4678"
  :inspector => "#b99a62"
}

pub view Figure(person: Person, reaction: Reaction? = none, has_phone: Bool = false) {
  <g
    class="figure"
    data-person={person.name}
    class.shaken={reaction == :uproar}
    class.laughing={reaction == :laugh}
  >
    <ellipse fill="#00000022" cy="262" rx="52" ry="8"/>
    <path class="legs" d="M-17 160v94M17 160v94"/>
    <path fill="#2b211e" d="M-29 264v-14h24q14 4 14 14ZM6 264v-14h24q14 4 14 14Z"/>
    <path class="arms" stroke={clothes(person)} d={arms(reaction, has_phone)}/>
    <Torso person={person}/>
    <path class="sleeves" d={arms(reaction, has_phone)}/>
    <Head person={person} reaction={reaction}/>
    <path class="hands" stroke={skin(person)} d={hands(reaction, has_phone)}/>
  </g>
}

pub view Portrait(person: Person, reaction: Reaction? = none) {
  <svg class="portrait" viewBox="-66 -70 132 140" aria-hidden="true">
    <Torso person={person}/>
    <Head person={person} reaction={reaction}/>
  </svg>
}

table arms(reaction: Reaction?, has_phone: Bool) -> Str {
  some(:uproar) | _     => "M-34 62Q-74 48-78-8M34 62Q74 48 78-8"
  some(:gasp)   | _     => "M-36 62Q-72 88-44 32M36 62Q72 88 46 32"
  some(:shrug)  | _     => "M-36 62Q-48 118-74 92M36 62Q48 118 74 92"
  _             | true  => "M-36 62Q-76 84-50 22M36 62Q74 104 42 132"
  _             | false => "M-36 62Q-56 100-50 148M36 62Q74 104 42 132"
}

table hands(reaction: Reaction?, has_phone: Bool) -> Str {
  some(:uproar) | _     => "M-78-16h0M78-16h0"
  some(:gasp)   | _     => "M-40 24h0M42 24h0"
  some(:shrug)  | _     => "M-80 86h0M80 86h0"
  _             | true  => "M-47 14h0M38 136h0"
  _             | false => "M-49 154h0M38 136h0"
}

view Torso(person: Person) {
  live hem = if person is :dennis | :landlord | :boss { "L42 170H-42" } else { "L54 208H-54" }

  <path fill={clothes(person)} d="M-42 70Q-42 46-16 44H16Q42 46 42 70{@hem}Z"/>
  <path fill={skin(person)} d="M-11 30h22v16q-11 12-22 0Z"/>
  match person {
    :maggie => <path fill="#fcf6e8" d="M-14 43L0 56L-16 66L-24 46ZM14 43L0 56L16 66L24 46Z"/>
    :dennis => <path class="zigzag" d="M-40 104l10-10l10 10l10-10l10 10l10-10l10 10l10-10l10 10"/>
    :gran | :neighbor => <path class="pearls" d="M-20 48Q0 82 20 48"/>
    :vicar => <path fill="white" d="M-15 42h30v11h-30Z"/>
    :landlord | :boss | :inspector => {
      <path fill="#fcf6e8" d="M-17 44H17L0 104Z"/>
      <path fill="#a52a2a" d="M-5 46h10l-2 8l4 28l-7 22l-7-22l4-28Z"/>
    }
  }
}

view Head(person: Person, reaction: Reaction?) {
  <HairBehind person={person}/>
  <circle fill={skin(person)} cx="-35" cy="4" r="8"/>
  <ellipse fill={skin(person)} rx="36" ry="40"/>
  <path class="cheeks" class.flushed={reaction is some(:gasp | :uproar)} d="M-17 13h0M27 13h0"/>
  <Face reaction={reaction}/>
  <path class="nose" d="M8 2q9 9 0 11"/>
  <HairInFront person={person}/>
}

view Face(reaction: Reaction?) {
  match reaction {
    none => <path class="features" d="M-15-15q6-4 12-1M15-16q6-3 12 1M-2 23q8 5 16 0"/>
    some(:shrug) => <path class="features" d="M-15-11h12M15-11h12M-1 25h15"/>
    some(:smirk) => <path class="features" d="M-15-12h12M15-19q6-5 12 0M-3 24q12 4 20-6"/>
    some(:laugh) => {
      <path class="features" d="M-14-1q5-8 10 0M15-1q5-8 10 0"/>
      <path class="mouth" d="M-7 18h27q-2 16-14 16t-13-16Z"/>
    }
    some(:gasp) => {
      <path class="features" d="M-16-18q6-7 13-3M15-21q7-4 13 3"/>
      <ellipse class="mouth" cx="6" cy="27" rx="6" ry="8"/>
    }
    some(:uproar) => {
      <path class="features" d="M-18-21l16 7M14-14l16-7"/>
      <path class="mouth" d="M-9 35q-2-18 15-18t15 18q-15 5-30 0Z"/>
    }
  }
  if reaction is some(:gasp | :uproar) { <path class="whites" d="M-9-4h0M20-4h0"/> }
  if reaction != :laugh { <path class="eyes" d="M-9-4h0M20-4h0"/> }
}

view HairBehind(person: Person) {
  match person {
    :maggie => <path fill="#a5482a" d="M-50 40Q-58-48 0-48T48 40Q0 52-50 40Z"/>
    :gran => <circle class="silver" fill="#dcdce4" cx="-10" cy="-48" r="17"/>
    :neighbor => <ellipse class="blonde" fill="#f0c858" cy="-24" rx="45" ry="44"/>
    :boss => <path fill="#221c22" d="M-46 28V-10Q-44-48 0-48T44-10V28Z"/>
    else => {}
  }
}

view HairInFront(person: Person) {
  match person {
    :maggie => <path
      fill="#a5482a"
      d="M-42 14Q-46-44 0-45T39-6Q22-18 14-30Q-4-16-26-16Q-26 4-42 14Z"
    />
    :dennis => {
      <path fill="#5b3a26" d="M-37-2Q-44-44-2-44Q10-56 30-44Q40-34 35-16Q14-32-22-24Q-28-12-30-2Z"/>
      <path fill="#5b3a26" d="M-8 20Q-2 10 7 14Q16 10 22 20Q14 21 7 18Q0 21-8 20Z"/>
    }
    :gran => {
      <path class="silver" fill="#dcdce4" d="M-38 2Q-44-44 0-44T37-6Q26-26 6-30Q-20-26-28 2Z"/>
      <Spectacles/>
    }
    :neighbor => {
      <path class="blonde" fill="#f0c858" d="M-38 0Q-40-44 0-44T37-8Q4-44-30 0Z"/>
      <path class="curlers" d="M-32-38l8-10M-6-54h13M24-48l9 9"/>
    }
    :vicar => {
      <path fill="#d6d6d6" d="M-36-2Q-46-22-26-31Q-24-14-28-2ZM35-8Q42-24 27-29Z"/>
      <Spectacles/>
    }
    :landlord => {
      <path fill="#2b211e" d="M-34-26Q-36-62 0-62T34-26q12 0 12 6H-46q0-6 12-6Z"/>
      <path class="features" d="M-8 14q8 5 14 1q8 4 16-1"/>
    }
    :boss => <path fill="#221c22" d="M-42 26V-14Q-38-46 0-46T40-20H-28V26Z"/>
    :inspector => {
      <path
        fill="#6b5a44"
        d="M-32-28L-26-60Q0-50 26-60L32-28Q52-26 56-18Q0-26-52-18Q-48-26-32-28Z"
      />
      <path fill="#2b211e" d="M-30-38h60l2 9h-64Z"/>
    }
  }
}

view Spectacles() {
  <path class="spectacles" d="M2-4a11 11 0 1 0 0 1h7a11 11 0 1 0 0-1ZM-20-5L-34-8"/>
}
