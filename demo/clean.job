MOVJ P12 VJ=25
MOVL P123 V=100
MOVJ HOEM_1 VJ=50
