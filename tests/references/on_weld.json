{"route":{"origins":[{"step":"paint","branches":[{"role":"coat","offered":1,"taken":1,"next":[0]}],"follows_merge":false,"generated":{"sources":[0],"is_one_per_twin":false,"skips_twins":false}}],"forks":[{"step":"slot","branches":[{"role":"upper","offered":1,"taken":1,"next":[null]}],"follows_merge":false}]},"clues":{"hints":[]},"sources":[{"step":"paint","route":{"origins":[{"step":"drill","branches":[{"role":"wall","offered":4,"taken":3,"next":[null]}],"follows_merge":false}],"forks":[]},"clues":{"hints":["wide"]},"had_twins":false}]}
