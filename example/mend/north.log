{"register":"north","version":1,"changes":[{"vessel":"Aroha","species":"tuna","kg":500}]}
{"register":"north","version":2,"changes":[{"vessel":"Aroha","species":"tuna","kg":-200}],"joint":{"id":"move-1","registers":["north","suoth"]}}
{"register":"north","version":3,"changes":[{"vessel":"Aroha","species":"tuna","kg":40}]}
