# Dunnish counts in dozens, and says the units before them: 14 is "tvaundduz", two-and-dozen.
# Its alphabet is in the order of the runes.
alphabet " " f u þ a r k g w v h n i p z s t b e m l ng d o ö

rule number
  0: nöþ
  1: enna                      # Inside a larger number, it's just "en".
  2..: "{count n}"

rule count
  1..11: en tva þri fior fim seks söv otta niu tegun elf
  13: bakar                    # the baker's dozen
  72: halfgros
  12..143 by 12: "[{r}und]{dozens q}"
  144..287 by 144: "gros[ {r}]"
  288..<12^3 by 144: "{q}gros[ {r}]"
  12^3..<12^6 by 12^3: "{q} mang[ {r}]"
  12^6..<12^9 by 12^6: "{q} storm[ {r}]"
  12^9..<12^12 by 12^9: "{q} hav[ {r}]"
  12^12.. by 12^12: "{q} himmel[ {r}]"

rule dozens
  1..3: duz tvenduz þrettuz
  4..11: "{count n}duz"
