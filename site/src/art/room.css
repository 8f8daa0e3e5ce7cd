.room { --sky: #bfe3ee; --sun: #fff3bd; --hedge: #8cbb83; --stars: 0 }
.evening { --sky: #7f78b3; --sun: #ffc98a; --hedge: #43607a }

.bedtime,
.night { --sky: #232c5c; --sun: #f4f1dc; --hedge: #1a2445; --stars: 1 }

.sky { fill: var(--sky) }
.sun { fill: var(--sun) }
.hedge { fill: var(--hedge) }

.sky,
.sun,
.hedge { transition: fill 0.8s }

.stars { stroke: white; stroke-width: 3; stroke-linecap: round; opacity: var(--stars) }
.frame { fill: none; stroke: #fcf6e8; stroke-width: 8 }
.folds { fill: none; stroke: #c3643b; stroke-width: 3 }
.cupboards { fill: none; stroke: #c9bc9a; stroke-width: 3; stroke-linejoin: round }
.dial { fill: none; stroke: #3a2f2c; stroke-width: 3; stroke-dasharray: 2.5 2 }
.rug-trim { fill: none; stroke: #f0d9a4; stroke-width: 3; stroke-dasharray: 10 7 }
