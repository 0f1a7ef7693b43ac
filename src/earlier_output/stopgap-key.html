<!doctype html>
<html lang="en">
<meta charset="utf-8">
<meta name="viewport" content="width=device-width, initial-scale=1">
<title>German: Key for buyers, with only the lessons that have been handed out</title>
<style>
  @page { margin: 18mm; }
  body { font: 12pt/1.45 Georgia, serif; color: #111; max-width: 44em; margin: 2em auto; padding: 0 1em; }
  h1, h2, h3 { font-family: system-ui, sans-serif; break-after: avoid; }
  h1 { margin-bottom: 0; }
  h2 { margin-top: 2em; border-bottom: 2px solid; }
  h3 { font-size: 1em; margin: 1.6em 0 .6em; }
  p { margin: .15em 0; }
  header p, .code, .cue, .gloss { color: #444; }
  .workbook .lesson + .lesson { break-before: page; }
  .topics { columns: 2; margin: 0; padding: 0; list-style: none; }
  /* A question stays in one piece, so that its explanations are printed on the same page. */
  li { break-inside: avoid; }
  .workbook ol li { margin-bottom: 1em; }
  .cue { font-style: italic; }
  .code, .gloss { font-size: .85em; }
  .gap { display: inline-block; width: 9em; border-bottom: 1px solid; }
  .tile { display: inline-block; margin: .15em .1em; padding: 0 .5em; border: 1px solid #777; border-radius: .3em; }
  .line { height: 1.9em; border-bottom: 1px solid #999; }
  @media print { body { max-width: none; margin: 0; } }
</style>

<header><h1>German</h1><p>Key for buyers, with only the lessons that have been handed out</p></header>
<main class='stopgap'><p>Other word orders and translations may be right too.</p>
<section class='lesson'><h2>Lesson 1: One</h2>
<p class='code'>Lesson code 2bb82d</p>
<section class='exercise'><h3>1.1 Fill the gaps</h3>
<ol>
<li lang='' dir='ltr'>Anna <b>kommt</b>.</li>
</ol></section>
</section>
</main>
</html>
