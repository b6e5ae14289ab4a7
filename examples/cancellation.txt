== Witness hearing, 2027-03-08 09:30-13:00 ==

Booth  Interpreter  Works from
es     Inés         en, pl
es     Mateo        en
en     Emily        es
en     Zofia        es, pl

Spoken  To es    To en
es      floor    direct
en      direct   floor
pl      direct*  direct*

== Changes ==

Change     Interpreter  Booth  Session
withdrawn  Tom          en     Witness hearing, 2027-03-08 09:30-13:00
added      Zofia        en     Witness hearing, 2027-03-08 09:30-13:00

== Fees ==

Interpreter  Days      EUR
Inés            1   700.00
Mateo           1   550.00
Emily           1   600.00
Zofia           1   850.00
Total              2700.00

Language pairs: 4 direct, 0 by relay, 0 uncovered.
A * marks a path that depends on one person.
