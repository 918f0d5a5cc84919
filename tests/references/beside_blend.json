{"route":{"origins":[{"step":"drill","branches":[{"role":"wall","offered":2,"taken":1,"next":[null]}],"follows_merge":false}],"forks":[]},"clues":{"hints":["M6"]}}
