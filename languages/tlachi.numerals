# Tlachi counts in twenties, on fingers and toes, with a word for each power of twenty.
# The letters tl, tz, ch and ll have places of their own, and the vowels come last.
alphabet tl t tz ch k m n p ll l s w x y a e i o u ' " "

rule number
  0: a'ma
  1..: "{count n}"

rule count
  1..4: se ome yei nawi
  19: kaxpoa                   # one short of a score
  5..19 by 5: "{hands q}[{fingers r}]"
  20..<20^2 by 20: "{times q}poal[ {r}|li]"
  20^2..<20^3 by 20^2: "{times q}tzon[ {r}|tli]"
  20^3..<20^4 by 20^3: "{times q}xikip[ {r}|illi]"
  20^4..<20^5 by 20^4: "{times q}lal[ {r}|li]"
  20^5..<20^6 by 20^5: "{times q}chal[ {r}|li]"
  20^6..<20^7 by 20^6: "{times q}wakal[ {r}|li]"
  20^7..<20^8 by 20^7: "{times q}tepe[ {r}|tl]"
  20^8..<20^9 by 20^8: "{times q}mix[ {r}|tli]"
  20^9..<20^10 by 20^9: "{times q}sitlal[ {r}|in]"
  20^10..<20^11 by 20^10: "{times q}yowal[ {r}|li]"
  20^11.. by 20^11: "{times q}ilwi[ {r}|katl]"

rule hands
  1..3: mak matlak kaxtol

rule fingers
  1..4: use ume ei unawi

# Before the word for a power, the first four numbers are cut short. So "yet" and "lal" run
# together into the letter tl.
rule times
  1..4: sem on yet nau
  5..19: "{count n}"
