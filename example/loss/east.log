{"register":"east","version":1,"changes":[{"vessel":"Tiare","species":"tuna","kg":50}],"joint":{"id":"move-2","registers":["north","east"]}}
