
2184213496 1 

448459569 15 {"received":["2027-01-08T09:55:04.156142Z",{"type":"client","id":"ana","name":"Ana","country":"DE","address":"Weg 1"}]}

177857145 149 {"received":["2027-01-08T09:55:04.156496Z",{"type":"weigh","parcel":"a","client":"ana","bench":"1","photo":"p.jpg","description":"toys","grams":1000,"cm":[10,10,10],"goods":{}}]}

1611861987 343 {"notified":["a","2027-01-10T09:55:04.156720Z"]}

333222592 408 {"received":["2027-01-08T09:55:04.158797Z",{"type":"approve","parcel":"a"}]}

359832339 500 {"packed":{"packed":{"client":{"id":"ana","name":"Ana","country":"DE","address":"Weg 1"},"service":{"id":"air","countries":["BR","DE","US"],"max_grams":30000,"max_side_cm":120,"allows":{},"carton_grams":300,"padding_percent":15,"cubic_cm_per_kg":6000,"step_grams":500,"bands":[{"up_to_grams":20500,"base":60.00,"per_kg":70.00},{"up_to_grams":45000,"base":0.00,"per_kg":62.00}]},"contents":[{"id":"a","client":"ana","description":"toys","grams":1000,"cm":[10,10,10],"goods":{},"arrived":"2027-01-08T09:55:04.156496Z","box_limits":{}}],"alone":[165.00],"freight":165.00},"packed_at":"2027-01-08T09:55:04.156090Z","storage":[0.00],"key":"d2ab1dcf-dc70-4585-8904-73de788f5a00"}}

2752625287 1190 {"refused":[1,{"reason":"bad postcode","parcels":[]}]}

2417510698 1262 {"packed":{"packed":{"client":{"id":"ana","name":"Ana","country":"DE","address":"Weg 1"},"service":{"id":"special-post","countries":["BR","DE","US"],"max_grams":10000,"max_side_cm":60,"allows":{"battery":2,"liquid":4},"carton_grams":200,"padding_percent":0,"step_grams":100,"bands":[{"up_to_grams":10000,"base":45.00,"per_kg":125.00}]},"contents":[{"id":"a","client":"ana","description":"toys","grams":1000,"cm":[10,10,10],"goods":{},"arrived":"2027-01-08T09:55:04.156496Z","box_limits":{"air":0}}],"alone":[195.00],"freight":195.00},"packed_at":"2027-01-08T09:55:04.156090Z","storage":[0.00],"key":"71ff49f1-0a38-4427-9bd7-9322ce65f44e"}}

2963571844 1919 {"refused":[2,{"reason":"bad postcode","parcels":[]}]}

1952572472 1991 {"received":["2027-01-08T09:55:06.261283Z",{"type":"client","id":"ana","name":"Ana","country":"FR","address":"Weg 1"}]}

2759580152 =2128
