{"day":1,"scene":"toast","earlier_today":[],"progress":{"turn":2,"standard":1,"gentle_words":0,"has_had_cracker":false},"lines":[{"cue":"Dennis, what’s that smell?"},{"typed":"Oh sh!t!"},{"uptake":{"picked_up":[0,1]}},{"cue":"Is breakfast meant to be black?"},{"typed":"It is -5 or 30°C, bob_smith!"},{"uptake":{"picked_up":[2]}},{"cue":"Whose fault is this?"}],"unheard":[],"overheard":[],"memory":{"heard":[{"sentence":{"words":[{"spelling":"Oh","key":"oh","is_shouted":false},{"spelling":"sh","key":"sh","is_shouted":false}],"is_exclaimed":true},"scene":"toast","day":1},{"sentence":{"words":[{"spelling":"t","key":"t","is_shouted":false}],"is_exclaimed":true},"scene":"toast","day":1},{"sentence":{"words":[{"spelling":"It","key":"it","is_shouted":false},{"spelling":"is","key":"is","is_shouted":false},{"spelling":"5","key":"5","is_shouted":false},{"spelling":"or","key":"or","is_shouted":false},{"spelling":"30","key":"30","is_shouted":false},{"spelling":"C","key":"c","is_shouted":false},{"spelling":"bob","key":"bob","is_shouted":false},{"spelling":"smith","key":"smith","is_shouted":false}],"is_exclaimed":true},"scene":"toast","day":1}],"phrases":[{"places":[{"heard":0,"at":0},{"heard":0,"at":1}],"rehearsals":0},{"places":[{"heard":1,"at":0}],"rehearsals":0},{"places":[{"heard":2,"at":0},{"heard":2,"at":1},{"heard":2,"at":2},{"heard":2,"at":3},{"heard":2,"at":4},{"heard":2,"at":5},{"heard":2,"at":6},{"heard":2,"at":7}],"rehearsals":0}]},"trust":{"earned":[]},"performances":[]}
