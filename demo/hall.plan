min-runs 20
confidence 95%

# seat   band   tolerance
stalls   125Hz  0.03
stalls   1kHz   0.03
stalls   4kHz   0.03
balcony  125Hz  0.03
balcony  1kHz   2%
balcony  4kHz   2%
