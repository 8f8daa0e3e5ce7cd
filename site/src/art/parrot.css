.breast,
.cheek,
.toes,
.stripes,
.creases {
  fill: none;
  stroke-linecap: round;
}

.breast { stroke: #f4705a; stroke-width: 2 }
.cheek { stroke: #e9a79a; stroke-width: 1.2 }
.toes { stroke: #5d5560; stroke-width: 5 }
.towel { fill: #fffdf7; stroke: #a8987c; stroke-width: 2; stroke-linejoin: round }
.stripes { stroke: #2468b8; stroke-width: 7; stroke-linecap: butt }
.stripes.thin { stroke-width: 2.5 }
.creases { stroke: #dccdb0; stroke-width: 2.5 }

.head,
.wing,
.far-wing,
.pupil,
.crest { transition: transform 0.35s }

.parrot { animation: sway 5s ease-in-out infinite }
.head { transform-origin: 2px -102px }
.crest { transform-origin: -4px -146px }
.jaw { transform-origin: 31px -116px }

.wing,
.far-wing { transform-origin: -12px -88px }

.eyelid {
  fill: #fff6e6;
  stroke: #2b211e;
  stroke-width: 1.2;
  opacity: 0;
  animation: blink 4.5s step-end infinite;
}

.listening .head { transform: rotate(16deg) }
.listening .crest { transform: scale(1.3) }

.innocent .head { transform: rotate(-28deg) }
.innocent .pupil { transform: translate(-3px, -2px) }

.covered .wing,
.covered .far-wing { display: none }

.smug .eyelid,
.muttering .eyelid { opacity: 1 }
.smug .head { transform: rotate(-8deg) }

.muttering .head { animation: nod 1.2s ease-in-out infinite }
.muttering .jaw { animation: chatter 0.3s infinite }

.performing .head { transform: rotate(-14deg) }
.performing .crest { transform: scale(1.45) }
.performing .wing { transform: rotate(88deg) }
.performing .far-wing { transform: translateX(30px) scaleX(-1) rotate(62deg) }
.performing .jaw { animation: chatter 0.22s infinite }

@keyframes sway {
  50% { transform: rotate(2deg) }
}

@keyframes blink {
  95% { opacity: 1 }
}

@keyframes nod {
  50% { transform: rotate(12deg) }
}

@keyframes chatter {
  50% { transform: rotate(26deg) }
}
