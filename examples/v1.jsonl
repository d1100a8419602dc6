{"id":"P1","ts":"08:15","loc":"DE/HAM","st":20,"operator":"Ann","grams":1250}
{"id":"P2","ts":"09:40","loc":"NL","st":40}
