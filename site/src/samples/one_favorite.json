{"day":1,"scene":"television","earlier_today":["toast","leaving","out_at_work","dinner"],"progress":{"turn":1,"standard":8,"gentle_words":0,"has_had_cracker":false,"phase":"talk"},"lines":[{"cue":"Are we winning?"},{"typed":"Is our cat still asleep?"},{"uptake":{"picked_up":[4]}},{"remark":{"phrase":1,"opening":{"scene":"television","day":1,"audience":"maggie","speaker":"dennis","line":"Is our cat still asleep?"},"motive":"echo","timing":5}},{"retort":{"phrase":1,"opening":{"scene":"television","day":1,"audience":"maggie","speaker":"dennis","line":"Is our cat still asleep?"},"motive":"echo","timing":5}},{"cue":"Is that man supposed to be lying down?"},{"answer":"praise"}],"unheard":[],"overheard":[0,1,2,3],"memory":{"heard":[{"sentence":{"words":[{"spelling":"The","key":"the","is_shouted":false},{"spelling":"vicar","key":"vicar","is_shouted":false},{"spelling":"is","key":"is","is_shouted":false},{"spelling":"drunk","key":"drunk","is_shouted":false}],"is_exclaimed":true},"scene":"toast","day":1},{"sentence":{"words":[{"spelling":"The","key":"the","is_shouted":false},{"spelling":"cat","key":"cat","is_shouted":false},{"spelling":"is","key":"is","is_shouted":false},{"spelling":"asleep","key":"asleep","is_shouted":false}],"is_exclaimed":true},"scene":"toast","day":1},{"sentence":{"words":[{"spelling":"Is","key":"is","is_shouted":false},{"spelling":"our","key":"our","is_shouted":false},{"spelling":"vicar","key":"vicar","is_shouted":false},{"spelling":"still","key":"still","is_shouted":false},{"spelling":"drunk","key":"drunk","is_shouted":false}],"is_exclaimed":false},"scene":"dinner","day":1},{"sentence":{"words":[{"spelling":"Is","key":"is","is_shouted":false},{"spelling":"our","key":"our","is_shouted":false},{"spelling":"cat","key":"cat","is_shouted":false},{"spelling":"still","key":"still","is_shouted":false},{"spelling":"asleep","key":"asleep","is_shouted":false}],"is_exclaimed":false},"scene":"television","day":1}],"phrases":[{"places":[{"heard":0,"at":0},{"heard":0,"at":1},{"heard":0,"at":2},{"heard":0,"at":3}],"rehearsals":1},{"places":[{"heard":1,"at":0},{"heard":1,"at":1},{"heard":1,"at":2},{"heard":1,"at":3}],"rehearsals":1},{"places":[{"heard":1,"at":0},{"heard":1,"at":1},{"heard":1,"at":2},{"heard":0,"at":3}],"rehearsals":1},{"places":[{"heard":0,"at":0},{"heard":0,"at":1},{"heard":0,"at":2},{"heard":1,"at":3}],"rehearsals":1},{"places":[{"heard":3,"at":3}],"rehearsals":0}]},"trust":{"earned":[]},"performances":[{"phrase":0,"opening":{"scene":"dinner","day":1,"audience":"dennis","speaker":"maggie","line":"Is our vicar still drunk?"},"motive":"echo","timing":5},{"phrase":1,"opening":{"scene":"television","day":1,"audience":"maggie","speaker":"dennis","line":"Is our cat still asleep?"},"motive":"echo","timing":5}],"training":{"favorites":[1],"bans":[{"phrase":0,"audience":"dennis"}]},"answers":[[0,"scolding"],[1,"praise"]],"walkouts":[],"is_covered":false}
