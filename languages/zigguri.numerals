# Zigguri counts in sixties, and starts from the small end: 61 is "aš u ĝeš", one and sixty.
# Its scribes recite the alphabet backward.
alphabet z u t š s r p n m l k i h ĝ g e d b a - " "

rule number
  0: nu
  1..9: aš min eš limmu ia aša imin ussu ilimmu
  10..59 by 10: "[{r}-]{tens q}"
  60..<60^2 by 60: "[{r} u ]{times q}ĝeš"
  60^2..<60^3 by 60^2: "[{r} u ]{times q}šar"
  60^3..<60^4 by 60^3: "[{r} u ]{times q}šargal"
  60^4..<60^5 by 60^4: "[{r} u ]{times q}kur"
  60^5..<60^6 by 60^5: "[{r} u ]{times q}abzu"
  60^6..<60^7 by 60^6: "[{r} u ]{times q}mul"
  60^7..<60^8 by 60^7: "[{r} u ]{times q}dingir"
  60^8.. by 60^8: "[{r} u ]{times q}zipa"

rule tens
  1..5: ha niš ušu nimin ninnu

rule times
  1: ""
  2..59: "{number n} "
