{"day":1,"scene":"dinner","earlier_today":["toast","leaving","out_at_work"],"progress":{"turn":1,"standard":8,"gentle_words":0,"has_had_cracker":false},"lines":[{"aside":"alibi"},{"cue":"Well? How is my casserole?"},{"typed":"£5 toast?"},{"uptake":{"not_yet":1}},{"remark":{"phrase":5,"opening":{"scene":"dinner","day":1,"audience":"dennis","speaker":"maggie","line":"£5 toast?"},"motive":"echo","timing":8}},{"retort":{"phrase":5,"opening":{"scene":"dinner","day":1,"audience":"dennis","speaker":"maggie","line":"£5 toast?"},"motive":"echo","timing":8}},{"cue":"Can you guess the secret ingredient?"}],"unheard":[],"overheard":[0,1,4,2,3,5],"memory":{"heard":[{"sentence":{"words":[{"spelling":"Home","key":"home","is_shouted":false},{"spelling":"at","key":"at","is_shouted":false},{"spelling":"6","key":"6","is_shouted":false},{"spelling":"p","key":"p","is_shouted":false}],"is_exclaimed":false},"scene":"toast","day":1},{"sentence":{"words":[{"spelling":"m","key":"m","is_shouted":false}],"is_exclaimed":true},"scene":"toast","day":1},{"sentence":{"words":[{"spelling":"Oh","key":"oh","is_shouted":false},{"spelling":"sh","key":"sh","is_shouted":false},{"spelling":"t","key":"t","is_shouted":false},{"spelling":"the","key":"the","is_shouted":false},{"spelling":"toast","key":"toast","is_shouted":false}],"is_exclaimed":true},"scene":"toast","day":1},{"sentence":{"words":[{"spelling":"Fish","key":"fish","is_shouted":false},{"spelling":"the","key":"the","is_shouted":false},{"spelling":"chips","key":"chips","is_shouted":false}],"is_exclaimed":true},"scene":"toast","day":1},{"sentence":{"words":[{"spelling":"The","key":"the","is_shouted":false},{"spelling":"TV","key":"tv","is_shouted":true}],"is_exclaimed":false},"scene":"toast","day":1},{"sentence":{"words":[{"spelling":"5","key":"5","is_shouted":false},{"spelling":"toast","key":"toast","is_shouted":false}],"is_exclaimed":false},"scene":"dinner","day":1}],"phrases":[{"places":[{"heard":1,"at":0}],"rehearsals":1},{"places":[{"heard":2,"at":0},{"heard":2,"at":1},{"heard":2,"at":2},{"heard":2,"at":3},{"heard":2,"at":4}],"rehearsals":1},{"places":[{"heard":3,"at":0},{"heard":3,"at":1},{"heard":3,"at":2}],"rehearsals":1},{"places":[{"heard":4,"at":1}],"rehearsals":1},{"places":[{"heard":2,"at":0},{"heard":2,"at":1},{"heard":2,"at":2},{"heard":2,"at":3},{"heard":3,"at":2}],"rehearsals":1},{"places":[{"heard":3,"at":0},{"heard":3,"at":1},{"heard":2,"at":4}],"rehearsals":1}]},"trust":{"earned":[]},"performances":[{"phrase":5,"opening":{"scene":"dinner","day":1,"audience":"dennis","speaker":"maggie","line":"£5 toast?"},"motive":"echo","timing":8}]}
