{"route":{"origins":[{"step":"edges","branches":[{"role":"edge","offered":4,"taken":4,"next":[null]}],"follows_merge":false,"generated":{"sources":[6],"is_one_per_twin":true,"skips_twins":false}},{"step":"edges","branches":[{"role":"edge","offered":4,"taken":4,"next":[null]}],"follows_merge":false,"generated":{"sources":[5],"is_one_per_twin":true,"skips_twins":false}},{"step":"edges","branches":[{"role":"edge","offered":2,"taken":2,"next":[null]}],"follows_merge":false,"generated":{"sources":[4],"is_one_per_twin":true,"skips_twins":false}},{"step":"edges","branches":[{"role":"edge","offered":2,"taken":2,"next":[null]}],"follows_merge":false,"generated":{"sources":[3],"is_one_per_twin":true,"skips_twins":false}}],"forks":[]},"clues":{"hints":[]},"sources":[{"step":"chamfer","route":{"origins":[{"step":"drill","branches":[{"role":"wall","offered":2,"taken":1,"next":[null]}],"follows_merge":false}],"forks":[]},"clues":{"hints":[],"lineup":{"everyone":"etkEGh1FWuurqKf09XZzpvB1tJIXYXu9wkf/69ELKV0=","selected":"oeXcx1D+LLLSMdvEAgYHajsn0FpvAz2BK7P/wI+etQA="}},"had_twins":false},{"step":"chamfer","route":{"origins":[{"step":"drill","branches":[{"role":"wall","offered":2,"taken":1,"next":[0]}],"follows_merge":false}],"forks":[{"step":"halve","branches":[{"role":"half","offered":2,"taken":1,"next":[null]}],"follows_merge":false}]},"clues":{"hints":[]},"had_twins":true},{"step":"chamfer","route":{"origins":[{"step":"drill","branches":[{"role":"wall","offered":2,"taken":1,"next":[0]}],"follows_merge":false}],"forks":[{"step":"halve","branches":[{"role":"half","offered":2,"taken":1,"next":[null]}],"follows_merge":false}]},"clues":{"hints":[]},"had_twins":true},{"step":"edges","route":{"origins":[{"step":"chamfer","branches":[{"role":"cone","offered":1,"taken":1,"next":[0]}],"follows_merge":false,"generated":{"sources":[0],"is_one_per_twin":false,"skips_twins":false}}],"forks":[{"step":"dice","branches":[{"role":"tile","offered":2,"taken":1,"next":[null]}],"follows_merge":false}]},"clues":{"hints":[]},"had_twins":true},{"step":"edges","route":{"origins":[{"step":"chamfer","branches":[{"role":"cone","offered":1,"taken":1,"next":[0]}],"follows_merge":false,"generated":{"sources":[0],"is_one_per_twin":false,"skips_twins":false}}],"forks":[{"step":"dice","branches":[{"role":"tile","offered":2,"taken":1,"next":[null]}],"follows_merge":false}]},"clues":{"hints":[]},"had_twins":true},{"step":"edges","route":{"origins":[{"step":"chamfer","branches":[{"role":"cone","offered":3,"taken":1,"next":[null]}],"follows_merge":false,"generated":{"sources":[1],"is_one_per_twin":true,"skips_twins":false}}],"forks":[]},"clues":{"hints":[]},"had_twins":true},{"step":"edges","route":{"origins":[{"step":"chamfer","branches":[{"role":"cone","offered":3,"taken":1,"next":[null]}],"follows_merge":false,"generated":{"sources":[2],"is_one_per_twin":true,"skips_twins":false}}],"forks":[]},"clues":{"hints":[]},"had_twins":true}]}
