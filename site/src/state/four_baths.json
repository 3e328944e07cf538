{"setup":{"tank":{"volume":600,"reels":2},"recipes":{"example":{"name":"Example: HP5 Plus in D-76","time_table":{"rows":[{"temperature":1620,"time":540},{"temperature":1800,"time":450},{"temperature":1980,"time":370},{"temperature":2160,"time":300}]},"agitation":{"first":30,"burst":10,"interval":60},"stop":60,"fix":300,"wash":600}},"recipe_id":"example","rolls":1,"temperature":1800,"scale":"celsius"},"notes":[],"shelf":{"bottles":[{"name":"D-76 stock","bath":"develop","volume":1000,"capacity":4,"percent_per_roll":10,"earlier_rolls":0,"batch":1,"is_retired":false},{"name":"Citric stop","bath":"stop","volume":1000,"capacity":15,"percent_per_roll":0,"earlier_rolls":0,"batch":1,"is_retired":false},{"name":"Rapid fixer","bath":"fix","volume":1000,"capacity":24,"percent_per_roll":4,"earlier_rolls":0,"batch":1,"is_retired":false}],"chosen":[["develop",0],["stop",1],["fix",2]]},"runs":[{"plan":{"recipe":{"name":"Example: HP5 Plus in D-76","time_table":{"rows":[{"temperature":1620,"time":540},{"temperature":1800,"time":450},{"temperature":1980,"time":370},{"temperature":2160,"time":300}]},"agitation":{"first":30,"burst":10,"interval":60},"stop":60,"fix":300,"wash":600},"rolls":1,"volume":600,"sources":[{"bath":"develop","bottle":0,"label":"D-76 stock","wear":0},{"bath":"stop","bottle":1,"label":"Citric stop","wear":0},{"bath":"fix","bottle":2,"label":"Rapid fixer","wear":0}]},"began":"2027-03-01T09:00:00.000252Z","development":{"time_table":{"rows":[{"temperature":1620,"time":540},{"temperature":1800,"time":450},{"temperature":1980,"time":370},{"temperature":2160,"time":300}]},"wear":0,"past":[],"latest":{"at":0,"temperature":1800,"full_time":450000,"fit":"inside"}},"spent":[450000,60000,300000,600000],"phase":"ended","is_abandoned":false},{"plan":{"recipe":{"name":"Example: HP5 Plus in D-76","time_table":{"rows":[{"temperature":1620,"time":540},{"temperature":1800,"time":450},{"temperature":1980,"time":370},{"temperature":2160,"time":300}]},"agitation":{"first":30,"burst":10,"interval":60},"stop":60,"fix":300,"wash":600},"rolls":1,"volume":600,"sources":[{"bath":"develop","bottle":0,"label":"D-76 stock","wear":10},{"bath":"stop","bottle":1,"label":"Citric stop","wear":0},{"bath":"fix","bottle":2,"label":"Rapid fixer","wear":4}]},"began":"2027-03-01T09:23:36.000252Z","development":{"time_table":{"rows":[{"temperature":1620,"time":540},{"temperature":1800,"time":450},{"temperature":1980,"time":370},{"temperature":2160,"time":300}]},"wear":10,"past":[],"latest":{"at":0,"temperature":1800,"full_time":495000,"fit":"inside"}},"spent":[495000,60000],"phase":{"soaking":"2027-03-01T09:32:54.000252Z"},"is_abandoned":false}],"is_busy":true}
