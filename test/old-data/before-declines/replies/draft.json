{"revision":4,"form":{"start":"mode","questions":{"mode":{"text":"How do you get to work?","choices":[{"id":"car","label":"Car"},{"id":"bus","label":"Bus"},{"id":"train","label":"Train"}],"jumps":[{"question":"mode","choices":["bus","train"],"to":"fare"}],"next":"note"},"fare":{"text":"How is the fare by {{mode}}?","choices":[{"id":"low","label":"Low"},{"id":"high","label":"High"}],"next":"note"},"note":{"text":"Anything else?","next":"end"}},"endings":{"end":"Thank you."}},"problems":[]}