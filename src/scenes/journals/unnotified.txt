
2184213496 1 

346917861 15 {"received":["2027-01-08T17:44:48.657814Z",{"type":"client","id":"ana","name":"Ana","country":"DE","address":"Weg 1"}]}

3250210103 149 {"received":["2027-01-08T17:44:48.658358Z",{"type":"weigh","parcel":"a","client":"ana","bench":"1","photo":"p.jpg","description":"toys","grams":1000,"cm":[10,10,10],"goods":{}}]}
