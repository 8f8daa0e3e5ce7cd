// Gerald. He's drawn facing right, with his feet at the origin.

pub type Pose = idle | listening | innocent | muttering | performing | smug | covered

pub view Parrot(pose: Pose) {
  <g class="parrot {pose.name}">
    <path fill="#2468b8" d="M-24-24C-42 28-56 80-54 126C-32 86-10 30 2-12Z"/>
    <path fill="#c22d26" d="M-16-20C-28 28-35 70-31 108C-13 70 3 25 9-12Z"/>
    <g class="far-wing"><Wing/></g>
    <path fill="#e23d30" d="M-24-118C-46-85-44-35-22-8C-8 2 14-2 24-16C42-44 42-85 30-112Z"/>
    <path class="breast" d="M14-78q6 6 12 0M8-62q6 6 12 0M20-52q5 5 10 0M6-42q6 6 12 0"/>
    <path class="toes" d="M-4-8v12m6-12v12M13-9v13m6-14v13"/>
    <g class="wing"><Wing/></g>
    if pose == :covered { <TeaTowel/> } else { <Head/> }
  </g>
}

view TeaTowel() {
  <path
    class="towel"
    d="M4-162C-30-162-40-130-48-96Q-60-50-62-10Q-46 0-30-14Q-10-4 8-18Q30-8 44-22Q58-14 70-24Q66-70 64-112Q62-140 38-146Q26-162 4-162Z"
  />
  <path class="stripes" d="M-59-28Q-44-18-30-31Q-10-22 8-35Q30-26 44-39Q57-32 67-41"/>
  <path class="stripes thin" d="M-58-39Q-44-29-30-42Q-10-33 8-46Q30-37 44-50Q56-43 66-52"/>
  <path class="creases" d="M-14-132Q-28-90-30-54M12-122Q8-90 8-58M48-118Q44-90 44-62"/>
}

view Wing() {
  <path fill="#2468b8" d="M-8-100C-42-102-56-50-48 24C-14-2 18-62-8-100Z"/>
  <path
    fill="#2f9a62"
    d="M-8-100C-36-102-50-70-50-22q8 6 12-5q9 5 13-7q10 2 13-9C4-62 4-86-8-100Z"
  />
  <path
    fill="#ffc93c"
    d="M-8-100C-34-102-46-78-49-42q8 7 13-3q9 6 14-4q10 4 17-7C2-72 2-88-8-100Z"
  />
  <path fill="#c22d26" d="M-8-101C-30-103-42-88-46-66q8 8 14-1q8 7 15-2q9 5 16-4C1-84-1-93-8-101Z"/>
}

view Head() {
  <g class="head">
    <path
      class="crest"
      fill="#e23d30"
      d="M-12-148q-14-8-14-20q12 3 18 12q-5-13 0-23q10 9 11 21q2-9 9-13q3 10-1 20Z"
    />
    <circle fill="#e23d30" cx="5" cy="-124" r="33"/>
    <ellipse fill="#fff6e6" cx="20" cy="-124" rx="17" ry="19"/>
    <path class="cheek" d="M10-116q8 4 16 1M14-110q5 2 10 0"/>
    <circle fill="#ffdf7e" stroke="#2b211e" stroke-width="1.2" cx="18" cy="-129" r="7.5"/>
    <g class="pupil">
      <circle fill="#2b211e" cx="19" cy="-129" r="4.2"/>
      <circle fill="white" cx="20.5" cy="-130.8" r="1.3"/>
    </g>
    <path class="eyelid" d="M9.5-129a8.5 8.5 0 0 1 17 0Z"/>
    <path class="jaw" fill="#3a2f2c" d="M31-120L53-114C51-101 39-96 29-103Z"/>
    <path
      fill="#f6dfb2"
      stroke="#c9a66b"
      d="M32-141C54-148 70-128 61-97C56-110 47-117 32-117Q36-129 32-141Z"
    />
  </g>
}

pub view Perch() {
  <ellipse fill="#00000022" cy="168" rx="66" ry="10"/>
  <path fill="#b98a35" d="M-4 0h8v148q30 4 42 18h-92q12-14 42-18Z"/>
  <path fill="#d9ab4d" d="M-50 62h100q-8 13-50 13t-50-13Z"/>
  <rect fill="#7a4a2b" x="-66" y="-2" width="132" height="9" rx="4.5"/>
  <path fill="#d9ab4d" d="M48-18h26l-4 17h-18Z"/>
}
