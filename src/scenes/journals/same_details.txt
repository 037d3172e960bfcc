
2184213496 1 

2446172410 15 {"received":["2027-01-08T09:54:55.109335Z",{"type":"client","id":"ana","name":"Ana","country":"DE","address":"Weg 1"}]}

3164409200 150 {"received":["2027-01-08T09:54:55.109848Z",{"type":"weigh","parcel":"a","client":"ana","bench":"1","photo":"p.jpg","description":"toys","grams":1000,"cm":[10,10,10],"goods":{}}]}

2001108997 345 {"notified":["a","2027-01-10T09:54:55.109990Z"]}

2470900871 410 {"received":["2027-01-08T09:54:55.110983Z",{"type":"approve","parcel":"a"}]}

36712391 503 {"packed":{"packed":{"client":{"id":"ana","name":"Ana","country":"DE","address":"Weg 1"},"service":{"id":"air","countries":["BR","DE","US"],"max_grams":30000,"max_side_cm":120,"allows":{},"carton_grams":300,"padding_percent":15,"cubic_cm_per_kg":6000,"step_grams":500,"bands":[{"up_to_grams":20500,"base":60.00,"per_kg":70.00},{"up_to_grams":45000,"base":0.00,"per_kg":62.00}]},"contents":[{"id":"a","client":"ana","description":"toys","grams":1000,"cm":[10,10,10],"goods":{},"arrived":"2027-01-08T09:54:55.109848Z","box_limits":{}}],"alone":[165.00],"freight":165.00},"packed_at":"2027-01-08T09:54:55.109288Z","storage":[0.00],"key":"4e00db6a-e2a9-404a-b167-0b1ea496c1d4"}}

2640869254 1192 {"refused":[1,{"reason":"bad postcode","parcels":[]}]}

2172075779 1264 {"packed":{"packed":{"client":{"id":"ana","name":"Ana","country":"DE","address":"Weg 1"},"service":{"id":"special-post","countries":["BR","DE","US"],"max_grams":10000,"max_side_cm":60,"allows":{"battery":2,"liquid":4},"carton_grams":200,"padding_percent":0,"step_grams":100,"bands":[{"up_to_grams":10000,"base":45.00,"per_kg":125.00}]},"contents":[{"id":"a","client":"ana","description":"toys","grams":1000,"cm":[10,10,10],"goods":{},"arrived":"2027-01-08T09:54:55.109848Z","box_limits":{"air":0}}],"alone":[195.00],"freight":195.00},"packed_at":"2027-01-08T09:54:55.109288Z","storage":[0.00],"key":"154be463-7ac7-47b4-8ac6-ac15d76e1ab0"}}

3728226089 1921 {"refused":[2,{"reason":"bad postcode","parcels":[]}]}

15336047 1993 {"received":["2027-01-08T09:54:57.214675Z",{"type":"client","id":"ana","name":"Ana","country":"DE","address":"Weg 1"}]}

2759580152 =2128
