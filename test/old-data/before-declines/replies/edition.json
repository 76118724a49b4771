{"edition":2,"published_at":"2027-01-07T04:45:06.432Z","form":{"start":"mode","questions":{"mode":{"text":"How do you get to work?","choices":[{"id":"car","label":"Car"},{"id":"bus","label":"Bus","was":["transit"]},{"id":"train","label":"Train","was":["transit"]}],"jumps":[{"question":"mode","choices":["bus","train"],"to":"fare"}],"next":"note"},"fare":{"text":"How is the fare by {{mode}}?","choices":[{"id":"low","label":"Low"},{"id":"high","label":"High"}],"next":"note","comparable":true},"note":{"text":"Anything else?","next":"end"}},"endings":{"end":"Thank you."}}}