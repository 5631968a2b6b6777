# American English, with no "and". It's here as a yardstick for the invented languages.
alphabet " " - a b c d e f g h i j k l m n o p q r s t u v w x y z

rule number
  0: zero
  1..9: one two three four five six seven eight nine
  10..19: ten eleven twelve thirteen fourteen fifteen sixteen seventeen eighteen nineteen
  20..99 by 10: "{tens q}[-{r}]"
  100..999 by 100: "{q} hundred[ {r}]"
  10^3..<10^6 by 10^3: "{q} thousand[ {r}]"
  10^6..<10^9 by 10^6: "{q} million[ {r}]"
  10^9..<10^12 by 10^9: "{q} billion[ {r}]"
  10^12.. by 10^12: "{q} trillion[ {r}]"

rule tens
  2..9: twenty thirty forty fifty sixty seventy eighty ninety
