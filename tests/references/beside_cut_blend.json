{"route":{"origins":[{"step":"drill","branches":[{"role":"wall","offered":3,"taken":1,"next":[null]}],"follows_merge":false}],"forks":[]},"clues":{"hints":["M6"],"lineup":{"everyone":"dUhHhMuA8qd6pSNooTu/z5wkrUffP6KXpXpbcbcW8bY=","selected":"06Z8ac7pJ31EF6oBkpFOSEfOI/La7m9nqQ8n8RcM5UE="}}}
