{"route":{"origins":[{"step":"block","branches":[{"role":"top","offered":1,"taken":1,"next":[0]}],"follows_merge":false}],"forks":[{"step":"slot","branches":[{"role":"side","offered":2,"taken":1,"next":[null]}],"follows_merge":false}]},"clues":{"hints":["flat"],"lineup":{"everyone":"WY6LkoThsVq+Wjpy9X/8Iw/VsjfltD+atXgN/CwHZvA=","selected":"uXiBVx/kjEhEX5IKgKcjXgreQBrsst4TiBzTFNUrXQw="}}}
