# Birds count in twos. Each of their words is the square of the one before, so numbers nest:
# 2 is "pi", 4 is "tuu", 16 is "wit", 256 is "trrr", and so on. Their alphabet goes up in pitch.
alphabet u uu o r w t p i ii " "

rule number
  0: o
  1..: "{count n}"

rule count
  1..3: ti pi pii
  4..<4^2 by 4: "{times q}tuu[ {r}]"
  16..<16^2 by 16: "{times q}wit[ {r}]"
  256..<256^2 by 256: "{times q}trrr[ {r}]"
  2^16..<2^32 by 2^16: "{times q}woo[ {r}]"
  2^32.. by 2^32: "{times q}twiiit[ {r}]"

rule times
  1: ""
  2..: "{count n} "
