{"register":"north","version":1,"changes":[{"vessel":"Aroha","species":"tuna","kg":500}]}
{"register":"north","version":5,"changes":[{"vessel":"Aroha","species":"tuna","kg":40}]}
