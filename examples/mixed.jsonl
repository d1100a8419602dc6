{"v":1,"id":"P1","ts":"08:15","loc":"DE/HAM","st":20,"operator":"Ann","grams":1250}
{"status":"held_at_customs","v":6,"parcel":"P2","scan":{"country":"NL","at":"08:20"},"service":"express","operator":"Velo"}
{"parcel":"P1","scan":{"at":"10:00","country":"FR","depot":"LYS"},"service":"express","status":"OFD","v":"3"}

{"v":4,"parcel":"P3","scan":{"at":"10:05","country":"BE"},"service":"standard","status":"held_at_customs","operator":"Bo"}
{"v":"1","id":"P1","ts":"11:30","loc":"FR/LYS/2","st":40}
