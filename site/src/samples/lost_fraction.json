{"day":1,"scene":"dinner","earlier_today":["toast","leaving","out_at_work"],"progress":{"turn":1,"standard":8,"gentle_words":0,"has_had_cracker":false,"phase":"unanswered"},"lines":[{"aside":"alibi"},{"cue":"Well? How is my casserole?"},{"typed":"Is our vicar still drunk?!"},{"uptake":{"picked_up":[2]}},{"remark":{"phrase":1,"opening":{"scene":"dinner","day":1,"audience":"dennis","speaker":"maggie","line":"Is our vicar still drunk?!"},"motive":"echo","timing":4}},{"retort":{"phrase":1,"opening":{"scene":"dinner","day":1,"audience":"dennis","speaker":"maggie","line":"Is our vicar still drunk?!"},"motive":"echo","timing":4}},{"cue":"Can you guess the secret ingredient?"}],"unheard":[],"overheard":[],"memory":{"heard":[{"sentence":{"words":[{"spelling":"I","key":"i","is_shouted":false},{"spelling":"drank","key":"drank","is_shouted":false},{"spelling":"1","key":"1","is_shouted":false},{"spelling":"pints","key":"pints","is_shouted":false}],"is_exclaimed":true},"scene":"toast","day":1},{"sentence":{"words":[{"spelling":"The","key":"the","is_shouted":false},{"spelling":"vicar","key":"vicar","is_shouted":false},{"spelling":"is","key":"is","is_shouted":false},{"spelling":"drunk","key":"drunk","is_shouted":false}],"is_exclaimed":true},"scene":"toast","day":1},{"sentence":{"words":[{"spelling":"Is","key":"is","is_shouted":false},{"spelling":"our","key":"our","is_shouted":false},{"spelling":"vicar","key":"vicar","is_shouted":false},{"spelling":"still","key":"still","is_shouted":false},{"spelling":"drunk","key":"drunk","is_shouted":false}],"is_exclaimed":true},"scene":"dinner","day":1}],"phrases":[{"places":[{"heard":0,"at":0},{"heard":0,"at":1},{"heard":0,"at":2},{"heard":0,"at":3}],"rehearsals":1},{"places":[{"heard":1,"at":0},{"heard":1,"at":1},{"heard":1,"at":2},{"heard":1,"at":3}],"rehearsals":1},{"places":[{"heard":2,"at":0},{"heard":2,"at":1},{"heard":2,"at":2},{"heard":2,"at":3},{"heard":2,"at":4}],"rehearsals":0}],"forgotten":[]},"trust":{"earned":[]},"performances":[{"phrase":1,"opening":{"scene":"dinner","day":1,"audience":"dennis","speaker":"maggie","line":"Is our vicar still drunk?!"},"motive":"echo","timing":4}],"training":{"favorites":[],"bans":[]},"answers":[],"walkouts":[],"is_covered":false}
