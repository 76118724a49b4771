response,edition,ending,mode.1-2,fare.1-2,note.1-2
06647380dfa50801480e3fadab07e372,1,end,bus+train,high,a
06647380dfd7d0e8e82f7de88abe806d,2,end,bus+train,low,b
06647380dfeb58ac1662c55e122cfdf8,2,end,car,,c
