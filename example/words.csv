word,meaning
ich,I
Sie,you (formal)
wir,we
sein,to be
heißen,to be called
hier,here
dort,there
neu,new
guten Tag,hello
der,"the (der, die, das)"
ein,"a, an"
wo,where
Büro,office (n.)
haben,to have
brauchen,to need
nicht,not
leider,unfortunately
heute,today
morgen,tomorrow
kommen,to come
können,can
anrufen,to phone
Ingenieur,engineer (m.)
Maschine,machine (f.)
Werkstatt,workshop (f.)
Werkzeug,tool (n.)
Ersatzteil,spare part (n.)
laufen,to run
kaputt,broken
prüfen,to check
Einkäufer,buyer (m.)
Lieferant,supplier (m.)
Lager,warehouse (n.)
Angebot,"quote, offer (n.)"
Rechnung,invoice (f.)
Preis,price (m.)
teuer,expensive
bestellen,to order
willkommen,welcome
Gast,guest (m.)
Aufzug,elevator (m.)
Termin,appointment (m.)
Ausweis,ID card (m.)
frei,"free, vacant"
Raum,room (m.)
warten,to wait
auch,also
bitte,please
Frau,Ms.
Herr,Mr.
in,in
links,on the left
laut,loud
hoch,high
Papier,paper (n.)
