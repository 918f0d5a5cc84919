{"route":{"origins":[{"step":"extrude","branches":[{"role":"side","offered":3,"taken":1,"next":[null]}],"follows_merge":false}],"forks":[]},"clues":{"hints":["a"]}}
