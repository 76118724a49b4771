{"questions":[{"question":"mode","series":[{"from":1,"to":2,"begins":"first","answered":[1,2],"groups":[{"code":"car","label":"Car","counts":[0,1],"total":1},{"code":"bus+train","label":"Bus / Train","counts":[1,1],"total":2}]}]},{"question":"fare","series":[{"from":1,"to":2,"begins":"first","answered":[1,1],"groups":[{"code":"low","label":"Low","counts":[0,1],"total":1},{"code":"high","label":"High","counts":[1,0],"total":1}]}]},{"question":"note","series":[{"from":1,"to":2,"begins":"first","answered":[1,2],"groups":[]}]}]}