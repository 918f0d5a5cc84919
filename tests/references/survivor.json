{"route":{"origins":[{"step":"drill","branches":[{"role":"wall","offered":3,"taken":1,"next":[null]}],"follows_merge":false}],"forks":[]},"clues":{"hints":["M6"],"lineup":{"everyone":"1ZFKmW5PNK/jgOrFqiwq21g8f/t7ePYutWZ5AeOc11k=","selected":"tPqdzK0a137pGX5O+Wsg0HUZtjHg40jd4Dx+cjJrd4Y="}}}
