ABS ARK ARKS AWOL BONG BONGS CAW CAWS DINT DINTS HAW HAWS HOAR IDLY LAMA LAMAS
