{"from":1,"to":2,"questions":[{"question":"mode","status":"comparable","groups":[{"from":[{"id":"car","label":"Car","count":0}],"to":[{"id":"car","label":"Car","count":1}],"total":1},{"from":[{"id":"transit","label":"Transit","count":1}],"to":[{"id":"bus","label":"Bus","count":1},{"id":"train","label":"Train","count":0}],"total":2}]},{"question":"fare","status":"comparable","groups":[{"from":[{"id":"low","label":"Low","count":0}],"to":[{"id":"low","label":"Low","count":1}],"total":1},{"from":[{"id":"high","label":"High","count":1}],"to":[{"id":"high","label":"High","count":0}],"total":1}]},{"question":"note","status":"comparable","groups":[]}]}