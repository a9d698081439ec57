Á/Ÿ¡¨\Ù¦æècìEsouth‚Ø]£ÒFmove-1bEnorthEsouth¡ÊONs	åÈDtunaEMoana