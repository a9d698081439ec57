{"register":"south","version":1,"changes":[{"vessel":"Moana","species":"tuna","kg":200}],"joint":{"id":"move-1","registers":["north","south"]}}
{"register":"south","version":2,"changes":[{"vessel":"Moana","species":"tuna","kg":30}]}
