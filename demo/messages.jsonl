{"type":"client","id":"ana","name":"Ana Lima","country":"BR","address":"Rua Augusta 10, São Paulo"}
{"type":"weigh","parcel":"SF1","client":"ana","bench":"1","photo":"SF1.jpg","description":"phone cases","grams":1400,"cm":[30,20,10],"goods":{}}
{"type":"weigh","parcel":"SF2","client":"ana","bench":"2","photo":"SF2.jpg","description":"毛绒玩具","grams":600,"cm":[40,25,15],"goods":{}}
{"type":"weigh","parcel":"SF3","client":"ana","bench":"1","photo":"SF3.jpg","description":"earbuds","grams":180,"cm":[12,10,5],"goods":{"battery":2}}
{"type":"weigh","parcel":"SF4","client":"ana","bench":"3","photo":"SF4.jpg","description":"teapot","grams":900,"cm":[20,20,15],"goods":{}}
{"type":"approve","parcel":"SF1"}
{"type":"approve","parcel":"SF2"}
{"type":"approve","parcel":"SF3"}
{"type":"object","parcel":"SF4","reason":"the spout is chipped"}
