{"route":{"origins":[{"step":"block","branches":[{"role":"top","offered":1,"taken":1,"next":[0]}],"follows_merge":false}],"forks":[{"step":"slot","branches":[{"role":"side","offered":2,"taken":1,"next":[null]}],"follows_merge":false}]},"clues":{"hints":["flat"],"lineup":{"everyone":"gcYQvZntHZV9q+83SEnU0N9qi7Jw1avXY8s7m1ehXSw=","selected":"uXiBVx/kjEhEX5IKgKcjXgreQBrsst4TiBzTFNUrXQw="}}}
