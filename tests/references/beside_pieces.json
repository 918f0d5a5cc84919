{"route":{"origins":[{"step":"drill","branches":[{"role":"wall","offered":3,"taken":1,"next":[null]}],"follows_merge":false}],"forks":[]},"clues":{"hints":["M6"],"lineup":{"everyone":"t3Q1xsOAUmd/lRQzWmnm5niPhuShmQcYhzGXOaWwqJk=","selected":"06Z8ac7pJ31EF6oBkpFOSEfOI/La7m9nqQ8n8RcM5UE="}}}
