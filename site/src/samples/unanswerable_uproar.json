{"day":1,"scene":"vicar","earlier_today":["toast","leaving","out_at_work"],"progress":{"turn":3,"standard":8,"gentle_words":2,"has_had_cracker":true},"lines":[{"aside":"alibi"},{"cue":"Why haven’t we seen you in church?"},{"aside":"denial"},{"typed":"Do come in."},{"uptake":{"not_yet":1}},{"aside":"warmed"},{"cue":"What did you make of my sermon?"},{"typed":"Have some tea."},{"uptake":{"not_yet":1}},{"aside":"warmed"},{"cue":"Is there anything you wish to confess?"},{"aside":"won_over"},{"typed":"Are you drunk, vicar?"},{"uptake":{"not_yet":1}},{"remark":{"phrase":0,"opening":{"scene":"vicar","day":1,"audience":"vicar","speaker":"dennis","line":"Are you drunk, vicar?"},"motive":"echo","timing":10}},{"retort":{"phrase":0,"opening":{"scene":"vicar","day":1,"audience":"vicar","speaker":"dennis","line":"Are you drunk, vicar?"},"motive":"echo","timing":10}},{"cue":"Have you any money for the roof?"}],"unheard":[],"overheard":[],"memory":{"heard":[{"sentence":{"words":[{"spelling":"The","key":"the","is_shouted":false},{"spelling":"vicar","key":"vicar","is_shouted":false},{"spelling":"is","key":"is","is_shouted":false},{"spelling":"drunk","key":"drunk","is_shouted":false}],"is_exclaimed":true},"scene":"toast","day":1},{"sentence":{"words":[{"spelling":"Reverend","key":"reverend","is_shouted":false},{"spelling":"Bell","key":"bell","is_shouted":false},{"spelling":"loves","key":"loves","is_shouted":false},{"spelling":"gin","key":"gin","is_shouted":false}],"is_exclaimed":true},"scene":"toast","day":1},{"sentence":{"words":[{"spelling":"Do","key":"do","is_shouted":false},{"spelling":"come","key":"come","is_shouted":false},{"spelling":"in","key":"in","is_shouted":false}],"is_exclaimed":false},"scene":"vicar","day":1},{"sentence":{"words":[{"spelling":"Have","key":"have","is_shouted":false},{"spelling":"some","key":"some","is_shouted":false},{"spelling":"tea","key":"tea","is_shouted":false}],"is_exclaimed":false},"scene":"vicar","day":1},{"sentence":{"words":[{"spelling":"Are","key":"are","is_shouted":false},{"spelling":"you","key":"you","is_shouted":false},{"spelling":"drunk","key":"drunk","is_shouted":false},{"spelling":"vicar","key":"vicar","is_shouted":false}],"is_exclaimed":false},"scene":"vicar","day":1}],"phrases":[{"places":[{"heard":0,"at":0},{"heard":0,"at":1},{"heard":0,"at":2},{"heard":0,"at":3}],"rehearsals":1},{"places":[{"heard":1,"at":0},{"heard":1,"at":1},{"heard":1,"at":2},{"heard":1,"at":3}],"rehearsals":1}]},"trust":{"earned":[["vicar",3]]},"performances":[{"phrase":0,"opening":{"scene":"vicar","day":1,"audience":"vicar","speaker":"dennis","line":"Are you drunk, vicar?"},"motive":"echo","timing":10}]}
