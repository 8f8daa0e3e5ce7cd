.legs,
.arms,
.sleeves,
.hands,
.zigzag,
.pearls,
.cheeks,
.nose,
.features,
.whites,
.eyes,
.curlers,
.spectacles {
  fill: none;
  stroke-linecap: round;
  stroke-linejoin: round;
}

.legs { stroke: #4a4350; stroke-width: 22; stroke-linecap: butt }
.arms { stroke-width: 19 }
.sleeves { stroke: #00000014; stroke-width: 19 }
.hands { stroke-width: 21 }
.zigzag { stroke: #fcf6e8; stroke-width: 4 }
.pearls { stroke: white; stroke-width: 7; stroke-dasharray: 0 8 }
.cheeks { stroke: #e23d3026; stroke-width: 14 }
.cheeks.flushed { stroke: #e23d3070 }
.nose { stroke: #00000045; stroke-width: 2.5 }
.features { stroke: #2b211e; stroke-width: 2.6 }
.whites { stroke: white; stroke-width: 16 }
.eyes { stroke: #2b211e; stroke-width: 7 }
.mouth { fill: #6e1f1f }
.curlers { stroke: #5fb6c9; stroke-width: 11 }
.spectacles { stroke: #7a4a2b; stroke-width: 2 }

.figure { transform-origin: 0 260px }
.shaken { animation: shake 0.14s 8 }
.laughing { animation: chuckle 0.3s 5 }

.portrait { display: block }

/* Gran's hair is as pale as a portrait's background. */
.portrait .silver { fill: #b9b9c6; stroke: #74747f; stroke-width: 1.5; stroke-linejoin: round }

/* So is Mrs. Pry's, once the portrait has been made gray. */
.portrait .blonde { fill: #cf9a2b }
.portrait ellipse.blonde { stroke: #7d5a14; stroke-width: 1.5 }
.portrait .curlers { stroke: #1f6f85 }

@keyframes shake {
  50% { transform: rotate(-1.5deg) }
}

@keyframes chuckle {
  50% { transform: scaleY(0.98) }
}
