title: German at Work
language: de
groups: engineers, buyers, receptionists
names: Anna, Paul, Weber, Berlin

lesson: Introductions
words: ich, Sie, sein, heißen, hier, neu, guten Tag
grammar: present tense
words for engineers: Ingenieur
words for buyers: Einkäufer
words for receptionists: willkommen

lesson: Finding your way
words: der, wo, Büro, dort
grammar: questions
words for engineers: Maschine, Werkstatt
words for buyers: Lieferant, Lager
words for receptionists: Gast, Aufzug

lesson: What we need
words: wir, haben, brauchen, ein
grammar: accusative
words for engineers: Werkzeug, Ersatzteil
words for buyers: Angebot, Rechnung
words for receptionists: Termin, Ausweis

lesson: Problems
words: nicht, leider, heute, kommen
grammar: negation
words for engineers: laufen, kaputt
words for buyers: Preis, teuer
words for receptionists: frei, Raum

lesson: Making plans
words: können, morgen, anrufen
grammar: modal verbs, separable verbs
words for engineers: prüfen
words for buyers: bestellen
words for receptionists: warten

lesson: Asking politely
words: bitte
grammar: imperative
