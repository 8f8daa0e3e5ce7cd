{"day":1,"scene":"gran","earlier_today":["toast","leaving","out_at_work","boss"],"progress":{"turn":4,"standard":8,"gentle_words":1,"has_had_cracker":true},"lines":[{"cue":"What do you two say about me when I’m not here?"},{"aside":"denial"},{"aside":"fed"},{"typed":"Do you owe İstanbul a visit?"},{"uptake":{"picked_up":[4]}},{"aside":"won_over"},{"remark":{"phrase":0,"opening":{"scene":"gran","day":1,"audience":"gran","speaker":"maggie","line":"Do you owe İstanbul a visit?"},"motive":"echo","timing":5}},{"retort":{"phrase":0,"opening":{"scene":"gran","day":1,"audience":"gran","speaker":"maggie","line":"Do you owe İstanbul a visit?"},"motive":"echo","timing":5}},{"cue":"Where has my old vase got to?"},{"typed":"Well."},{"uptake":{"not_yet":1}},{"cue":"Do you think I’m getting old?"},{"typed":"Quite."},{"uptake":{"not_yet":1}},{"cue":"Who should I leave my money to?"},{"typed":"Café ΟΔΟΣ straße?"},{"uptake":{"not_yet":1}},{"remark":{"phrase":1,"opening":{"scene":"gran","day":1,"audience":"gran","speaker":"maggie","line":"Café ΟΔΟΣ straße?"},"motive":"echo","timing":5}},{"retort":{"phrase":1,"opening":{"scene":"gran","day":1,"audience":"gran","speaker":"maggie","line":"Café ΟΔΟΣ straße?"},"motive":"echo","timing":5}},{"cue":"Is Dennis still doing the cooking?"}],"unheard":[],"overheard":[0],"memory":{"heard":[{"sentence":{"words":[{"spelling":"DON’T","key":"don't","is_shouted":true},{"spelling":"visit","key":"visit","is_shouted":false},{"spelling":"İSTANBUL","key":"i̇stanbul","is_shouted":true}],"is_exclaimed":true},"scene":"toast","day":1},{"sentence":{"words":[{"spelling":"ΟΔΟΣ","key":"οδος","is_shouted":true},{"spelling":"STRAẞE","key":"straße","is_shouted":true},{"spelling":"CAFÉ","key":"café","is_shouted":true},{"spelling":"Ⅷ","key":"ⅷ","is_shouted":true}],"is_exclaimed":true},"scene":"toast","day":1},{"sentence":{"words":[{"spelling":"́","key":"́","is_shouted":false},{"spelling":"ǅ","key":"ǆ","is_shouted":false},{"spelling":"bro","key":"bro","is_shouted":false},{"spelling":"ken","key":"ken","is_shouted":false},{"spelling":"9:30","key":"9:30","is_shouted":false}],"is_exclaimed":true},"scene":"toast","day":1},{"sentence":{"words":[{"spelling":"Gran","key":"gran","is_shouted":false},{"spelling":"don't","key":"don't","is_shouted":false},{"spelling":"owe","key":"owe","is_shouted":false},{"spelling":"M","key":"m","is_shouted":false},{"spelling":"S","key":"s","is_shouted":false},{"spelling":"3.50","key":"3.50","is_shouted":false},{"spelling":"F","key":"f","is_shouted":false},{"spelling":"at","key":"at","is_shouted":false},{"spelling":"6","key":"6","is_shouted":false},{"spelling":"p","key":"p","is_shouted":false}],"is_exclaimed":false},"scene":"toast","day":1},{"sentence":{"words":[{"spelling":"m","key":"m","is_shouted":false}],"is_exclaimed":true},"scene":"toast","day":1},{"sentence":{"words":[{"spelling":"Hello","key":"hello","is_shouted":false}],"is_exclaimed":false},"scene":"boss","day":1},{"sentence":{"words":[{"spelling":"Do","key":"do","is_shouted":false},{"spelling":"you","key":"you","is_shouted":false},{"spelling":"owe","key":"owe","is_shouted":false},{"spelling":"İstanbul","key":"i̇stanbul","is_shouted":false},{"spelling":"a","key":"a","is_shouted":false},{"spelling":"visit","key":"visit","is_shouted":false}],"is_exclaimed":false},"scene":"gran","day":1},{"sentence":{"words":[{"spelling":"Well","key":"well","is_shouted":false}],"is_exclaimed":false},"scene":"gran","day":1},{"sentence":{"words":[{"spelling":"Quite","key":"quite","is_shouted":false}],"is_exclaimed":false},"scene":"gran","day":1},{"sentence":{"words":[{"spelling":"Café","key":"café","is_shouted":false},{"spelling":"ΟΔΟΣ","key":"οδος","is_shouted":true},{"spelling":"straße","key":"straße","is_shouted":false}],"is_exclaimed":false},"scene":"gran","day":1}],"phrases":[{"places":[{"heard":0,"at":0},{"heard":0,"at":1},{"heard":0,"at":2}],"rehearsals":1},{"places":[{"heard":1,"at":0},{"heard":1,"at":1},{"heard":1,"at":2},{"heard":1,"at":3}],"rehearsals":1},{"places":[{"heard":2,"at":0},{"heard":2,"at":1},{"heard":2,"at":2},{"heard":2,"at":3},{"heard":2,"at":4}],"rehearsals":1},{"places":[{"heard":4,"at":0}],"rehearsals":1},{"places":[{"heard":6,"at":2}],"rehearsals":0}]},"trust":{"earned":[["boss",1],["gran",2]]},"performances":[{"phrase":0,"opening":{"scene":"gran","day":1,"audience":"gran","speaker":"maggie","line":"Do you owe İstanbul a visit?"},"motive":"echo","timing":5},{"phrase":1,"opening":{"scene":"gran","day":1,"audience":"gran","speaker":"maggie","line":"Café ΟΔΟΣ straße?"},"motive":"echo","timing":5}]}
