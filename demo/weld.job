MOVJ HOME_1 VJ=50
MOVL P123 V=250
ARCON
MOVL P124 V=12
ARCOF
MOVL P125 V=250
