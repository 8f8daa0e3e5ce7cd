.cord,
.keys,
.steam,
.pitch { fill: none; stroke-linecap: round }

.cord { stroke: #8f1f1a; stroke-width: 6; stroke-dasharray: 1 6 }
.gingham { stroke: #c22d2660; stroke-width: 12; stroke-dasharray: 20 }
.pitch { stroke: #ffffffa0; stroke-width: 2 }
.steam { stroke: #ffffffb0; stroke-width: 4 }
.ball { animation: kick 2.4s ease-in-out infinite alternate }
.smoke { fill: #4a4350; opacity: 0; animation: billow 3.5s linear infinite }

.flame {
  transform-origin: 94px 276px;
  animation: flicker 0.35s infinite alternate;
}

.keys {
  stroke: #fff3bd;
  stroke-width: 4;
  transform-origin: 528px 339px;
  animation: dangle 1.4s ease-in-out infinite alternate;
}

@keyframes flicker {
  to { transform: scale(0.95, 1.12) skewX(4deg) }
}

@keyframes billow {
  from { transform: scale(0.6); transform-origin: 96px 226px; opacity: 0.7 }
  to { transform: translate(30px, -190px) scale(2.4); transform-origin: 96px 226px }
}

@keyframes dangle {
  to { transform: rotate(14deg) }
}

@keyframes kick {
  50% { transform: translate(40px, -40px) }
  to { transform: translate(80px, 10px) }
}
