υκξU”'>‚©cμ‚vk‡««>Τϋ³Y\Άvk‡«07?€kΟ­Iωμ°F²