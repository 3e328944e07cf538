{"setup":{"tank":{"volume":600,"reels":2},"recipes":{"example":{"name":"Example: HP5 Plus in D-76","time_table":{"rows":[{"temperature":1620,"time":540},{"temperature":1800,"time":450},{"temperature":1980,"time":370},{"temperature":2160,"time":300}]},"agitation":{"first":30,"burst":10,"interval":60},"stop":60,"fix":300,"wash":600}},"recipe_id":"example","rolls":2,"temperature":2160,"scale":"celsius"},"notes":[],"shelf":{"bottles":[{"name":"D-76 stock","bath":"develop","volume":1000,"capacity":4,"percent_per_roll":10,"earlier_rolls":0,"batch":1,"is_retired":true},{"name":"Citric stop","bath":"stop","volume":1000,"capacity":15,"percent_per_roll":0,"earlier_rolls":0,"batch":1,"is_retired":false},{"name":"Rapid fixer","bath":"fix","volume":1000,"capacity":24,"percent_per_roll":4,"earlier_rolls":0,"batch":1,"is_retired":false},{"name":"D-76 stock","bath":"develop","volume":1000,"capacity":4,"percent_per_roll":10,"earlier_rolls":0,"batch":2,"is_retired":false}],"chosen":[["fix",2],["stop",1],["develop",3]]},"runs":[{"plan":{"recipe":{"name":"Example: HP5 Plus in D-76","time_table":{"rows":[{"temperature":1620,"time":540},{"temperature":1800,"time":450},{"temperature":1980,"time":370},{"temperature":2160,"time":300}]},"agitation":{"first":30,"burst":10,"interval":60},"stop":60,"fix":300,"wash":600},"rolls":2,"volume":600,"sources":[{"bath":"develop","bottle":0,"label":"D-76 stock","wear":0},{"bath":"stop","bottle":1,"label":"Citric stop","wear":0},{"bath":"fix","bottle":2,"label":"Rapid fixer","wear":0}]},"began":"2027-03-01T09:00:00.000252Z","development":{"time_table":{"rows":[{"temperature":1620,"time":540},{"temperature":1800,"time":450},{"temperature":1980,"time":370},{"temperature":2160,"time":300}]},"wear":0,"past":[{"reading":{"at":0,"temperature":1800,"full_time":450000,"fit":"inside"},"until":100000}],"latest":{"at":100000,"temperature":2250,"full_time":300000,"fit":"too_warm"}},"spent":[120000],"phase":"ended","is_abandoned":true},{"plan":{"recipe":{"name":"Example: HP5 Plus in D-76","time_table":{"rows":[{"temperature":1620,"time":540},{"temperature":1800,"time":450},{"temperature":1980,"time":370},{"temperature":2160,"time":300}]},"agitation":{"first":30,"burst":10,"interval":60},"stop":60,"fix":300,"wash":600},"rolls":2,"volume":600,"sources":[{"bath":"develop","bottle":3,"label":"D-76 stock (batch 2)","wear":0},{"bath":"stop","bottle":1,"label":"Citric stop","wear":0},{"bath":"fix","bottle":2,"label":"Rapid fixer","wear":0}]},"began":"2027-03-01T09:02:03.000252Z","development":{"time_table":{"rows":[{"temperature":1620,"time":540},{"temperature":1800,"time":450},{"temperature":1980,"time":370},{"temperature":2160,"time":300}]},"wear":0,"past":[],"latest":{"at":0,"temperature":1800,"full_time":450000,"fit":"inside"}},"spent":[600000,600000,600000,600000],"phase":"ended","is_abandoned":false},{"plan":{"recipe":{"name":"Example: HP5 Plus in D-76","time_table":{"rows":[{"temperature":1620,"time":540},{"temperature":1800,"time":450},{"temperature":1980,"time":370},{"temperature":2160,"time":300}]},"agitation":{"first":30,"burst":10,"interval":60},"stop":60,"fix":300,"wash":600},"rolls":2,"volume":600,"sources":[{"bath":"develop","bottle":3,"label":"D-76 stock (batch 2)","wear":20},{"bath":"stop","bottle":1,"label":"Citric stop","wear":0},{"bath":"fix","bottle":2,"label":"Rapid fixer","wear":8}]},"began":"2027-03-01T10:22:06.000252Z","development":{"time_table":{"rows":[{"temperature":1620,"time":540},{"temperature":1800,"time":450},{"temperature":1980,"time":370},{"temperature":2160,"time":300}]},"wear":20,"past":[{"reading":{"at":0,"temperature":1800,"full_time":540000,"fit":"inside"},"until":108000}],"latest":{"at":108000,"temperature":2160,"full_time":360000,"fit":"inside"}},"spent":[],"phase":{"soaking":"2027-03-01T10:22:07.000252Z"},"is_abandoned":false}],"is_busy":true}
