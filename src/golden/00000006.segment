ба;DJunefEnorthDeastEsouth