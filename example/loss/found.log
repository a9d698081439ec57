{"register":"north","version":2,"changes":[{"vessel":"Aroha","species":"tuna","kg":-200}],"joint":{"id":"move-1","registers":["north","south"]}}
{"register":"north","version":3,"changes":[{"vessel":"Aroha","species":"tuna","kg":-50}],"joint":{"id":"move-2","registers":["north","east"]}}
{"register":"north","version":4,"changes":[{"vessel":"Aroha","species":"tuna","kg":7}]}
