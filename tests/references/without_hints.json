{"route":{"origins":[{"step":"drill","branches":[{"role":"wall","offered":2,"taken":1,"next":[null]}],"follows_merge":false}],"forks":[]},"clues":{"hints":[],"lineup":{"everyone":"ZuGWrb05QZRIp0/ziPY5atB0rfMnfMnrqkl8FWWJnBo=","selected":"oeXcx1D+LLLSMdvEAgYHajsn0FpvAz2BK7P/wI+etQA="}}}
