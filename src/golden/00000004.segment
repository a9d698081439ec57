„+ºa¯}£Òfƒ¨\Ns	åEnorthDtunaEAroha£ÊOæèô8Ç81ƒ¨\Ns	åDeastEwahooETiare¢ÊOæèPƒ¨\Ns	åDeastDtunaETiare¡ÊOæè2dFmove-1‚Â ıaEsouth¡¨\æèEnorthFmove-2‚Â ı`¢¨\æèEnorthDeastbCMaydEnorthDeastdEnorth‚¬c¸ò`ë÷C,Ìİ¡6¾ÍGŸE~ûš2´ôGæ.¢µìDeast‚¬c¸òbõßİ+ñjëHÕäÎæµ=NçãˆsbZ