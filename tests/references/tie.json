{"route":{"origins":[{"step":"drill","branches":[{"role":"wall","offered":3,"taken":1,"next":[null]}],"follows_merge":false}],"forks":[]},"clues":{"hints":["M6"],"lineup":{"everyone":"NDFaGpQ6ROE/kn+JJdEcPujcZ3yZS/M9Jp35KZ7zO7E=","selected":"06Z8ac7pJ31EF6oBkpFOSEfOI/La7m9nqQ8n8RcM5UE="}}}
