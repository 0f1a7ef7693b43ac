sentence,translation,grammar
"[Guten Tag], ich [heiße=heißen] Anna.","Hello, my name is Anna.",present tense
"[Guten Tag], ich [bin=sein] Paul.","Hello, I am Paul.",present tense
Ich [bin=sein] neu hier.,I am new here.,present tense
Sie [sind=sein] auch neu.,You are new too.,present tense
Sie heißen Weber.,Your name is Weber.,present tense
Anna [ist=sein] hier.,Anna is here.,present tense
Paul [ist=sein] Ingenieur.,Paul is an engineer.,present tense
Ich [bin=sein] hier Ingenieur.,I am an engineer here.,present tense
Paul [ist=sein] Einkäufer.,Paul is a buyer.,present tense
Sie [sind=sein] hier Einkäufer.,You are a buyer here.,present tense
"Willkommen, Frau Weber!","Welcome, Ms. Weber!",
Sie [sind=sein] hier willkommen.,You are welcome here.,present tense
Wo [ist=sein] [das=der] Büro?,Where is the office?,"present tense, questions"
[Das=der] Büro [ist=sein] dort.,The office is there.,present tense
Heißen Sie Paul?,Is your name Paul?,"present tense, questions"
"[Guten Tag], [sind=sein] Sie neu hier?","Hello, are you new here?","present tense, questions"
Wo [ist=sein] Anna?,Where is Anna?,"present tense, questions"
[Ist=sein] Herr Weber dort?,Is Mr. Weber there?,"present tense, questions"
Wo [ist=sein] [die=der] Werkstatt?,Where is the workshop?,"present tense, questions"
[Die=der] Werkstatt [ist=sein] dort links.,The workshop is there on the left.,present tense
[Die=der] Maschine [ist=sein] neu.,The machine is new.,present tense
[Ist=sein] [die=der] Maschine laut?,Is the machine loud?,"present tense, questions"
Der Ingenieur [heißt=heißen] Weber.,The engineer is called Weber.,present tense
Wo [ist=sein] [das=der] Lager?,Where is the warehouse?,"present tense, questions"
[Das=der] Lager [ist=sein] in Berlin.,The warehouse is in Berlin.,present tense
Der Lieferant [ist=sein] dort.,The supplier is there.,present tense
Der Lieferant [heißt=heißen] Weber.,The supplier is called Weber.,present tense
[Sind=sein] Sie der Einkäufer?,Are you the buyer?,"present tense, questions"
Wo [ist=sein] der Aufzug?,Where is the elevator?,"present tense, questions"
Der Aufzug [ist=sein] dort links.,The elevator is there on the left.,present tense
Der Gast [heißt=heißen] Paul Weber.,The guest is called Paul Weber.,present tense
[Ist=sein] der Gast hier?,Is the guest here?,"present tense, questions"
Wir brauchen ein Büro.,We need an office.,"present tense, accusative"
Haben Sie dort ein Büro?,Do you have an office there?,"present tense, accusative, questions"
Wir brauchen ein Ersatzteil.,We need a spare part.,"present tense, accusative"
Haben Sie [das=der] Ersatzteil?,Do you have the spare part?,"present tense, accusative, questions"
Der Ingenieur [braucht=brauchen] ein Werkzeug.,The engineer needs a tool.,"present tense, accusative"
[Die=der] Werkstatt [hat=haben] [das=der] Werkzeug.,The workshop has the tool.,"present tense, accusative"
Wir haben [eine=ein] Maschine.,We have a machine.,"present tense, accusative"
Wir brauchen ein Angebot.,We need a quote.,"present tense, accusative"
Der Einkäufer [hat=haben] [das=der] Angebot.,The buyer has the quote.,"present tense, accusative"
Haben Sie [die=der] Rechnung?,Do you have the invoice?,"present tense, accusative, questions"
Ich [brauche=brauchen] [eine=ein] Rechnung.,I need an invoice.,"present tense, accusative"
Haben Sie [einen=ein] Termin?,Do you have an appointment?,"present tense, accusative, questions"
Der Gast [hat=haben] [einen=ein] Termin.,The guest has an appointment.,"present tense, accusative"
Sie brauchen [einen=ein] Ausweis.,You need an ID card.,"present tense, accusative"
Wir haben [den=der] Ausweis hier.,We have the ID card here.,"present tense, accusative"
Anna [kommt=kommen] heute leider nicht.,Unfortunately Anna is not coming today.,"present tense, negation"
Kommen Sie heute?,Are you coming today?,"present tense, questions"
Paul [ist=sein] leider nicht hier.,Unfortunately Paul is not here.,"present tense, negation"
Ich [heiße=heißen] nicht Weber.,My name is not Weber.,"present tense, negation"
[Die=der] Maschine [läuft=laufen] heute nicht.,The machine is not running today.,"present tense, negation"
[Läuft=laufen] [die=der] Maschine?,Is the machine running?,"present tense, questions"
[Das=der] Werkzeug [ist=sein] leider kaputt.,Unfortunately the tool is broken.,present tense
[Das=der] Ersatzteil [ist=sein] nicht kaputt.,The spare part is not broken.,"present tense, negation"
[Das=der] Angebot [ist=sein] leider teuer.,Unfortunately the offer is expensive.,present tense
[Das=der] Lager [ist=sein] nicht teuer.,The warehouse is not expensive.,"present tense, negation"
Der Preis [ist=sein] nicht hoch.,The price is not high.,"present tense, negation"
Wir brauchen [den=der] Preis heute.,We need the price today.,"present tense, accusative"
Der Raum [ist=sein] heute nicht frei.,The room is not free today.,"present tense, negation"
[Ist=sein] der Termin frei?,Is the appointment available?,"present tense, questions"
Wir brauchen [einen=ein] Raum.,We need a room.,"present tense, accusative"
Können Sie morgen kommen?,Can you come tomorrow?,"present tense, modal verbs, questions"
Ich [kann=können] heute leider nicht kommen.,Unfortunately I cannot come today.,"present tense, modal verbs, negation"
Ich [rufe=anrufen] Sie morgen [an=anrufen].,I will phone you tomorrow.,"present tense, accusative, separable verbs"
Wir [rufen=anrufen] [das=der] Büro [an=anrufen].,We are phoning the office.,"present tense, accusative, separable verbs"
Können wir Anna anrufen?,Can we phone Anna?,"present tense, accusative, modal verbs, questions, separable verbs"
Wir prüfen [die=der] Maschine morgen.,We will check the machine tomorrow.,"present tense, accusative"
Können Sie [das=der] Werkzeug prüfen?,Can you check the tool?,"present tense, accusative, modal verbs, questions"
Wir bestellen morgen Papier.,We will order paper tomorrow.,"present tense, accusative"
Sie können heute bestellen.,You can order today.,"present tense, modal verbs"
Sie können dort warten.,You can wait there.,"present tense, modal verbs"
Bitte warten Sie hier!,Please wait here!,imperative
