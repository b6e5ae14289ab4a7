== Witness hearing, 2027-03-08 09:30-13:00 ==

Booth  Interpreter  Works from
es     Inés         en, pl
es     Mateo        en
en     Emily        es
en     Tom          es

Spoken  To es    To en
es      floor    direct
en      direct   floor
pl      direct*  via es*

== Fees ==

Interpreter  Days      EUR
Inés            1   700.00
Mateo           1   550.00
Emily           1   600.00
Tom             1   620.00
Total              2470.00

Language pairs: 3 direct, 1 by relay, 0 uncovered.
A * marks a path that depends on one person.
