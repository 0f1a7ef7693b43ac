è¡Ñ€LÜ¥¤#ÿe¬³4è‹$	H½
8¹}§eS¡ÏßS¢U5ƒL+{y ¡ş,ØóOAnna is coming.bÁeƒFkommenÁ­$GpresentKAnna kommt.¢PkßÈğÁeƒFkommenÀÍ¨Á­$GpresentÀÍ¨YÎ<section class='lesson'><h2>Lesson 1: One</h2>
<p class='code'>Lesson code 2bb82d</p>
<h3>New words</h3>
<ul class='topics'>
<li><b lang='' dir='ltr'>kommen</b> = <bdi dir='ltr'>to come</bdi></li>
</ul>
<h3>New grammar</h3>
<ul class='topics'>
<li>present</li>
</ul>
<section class='exercise'><h3>1.1 Fill the gaps</h3>
<ol>
<li><p lang='' dir='ltr'>Anna <span class='gap'></span>.</p><p class='cue' dir='ltr'>Anna is coming.</p></li>
</ol></section>
</section>
XÙ<section class='lesson'><h2>Lesson 1: One</h2>
<p class='code'>Lesson code 2bb82d</p>
<section class='exercise'><h3>1.1 Fill the gaps</h3>
<ol>
<li lang='' dir='ltr'>Anna <b>kommt</b>.</li>
</ol></section>
</section>
¡ş,ØóOAnna is coming.bÁeƒFkommenÁ­$GpresentKAnna kommt.£PkßÈğÁeƒFwartenÀÍ¨ÁeƒFkommenÀ¶PÁ­$GpresentÀ¶PY<section class='lesson'><h2>Lesson 2: Two</h2>
<p class='code'>Lesson code 6dccd5</p>
<h3>New words</h3>
<ul class='topics'>
<li><b lang='' dir='ltr'>warten</b> = <bdi dir='ltr'>to wait</bdi></li>
</ul>
<section class='exercise'><h3>2.1 Fill the gaps</h3>
<ol>
<li><p lang='' dir='ltr'>Anna <span class='gap'></span>.</p><p class='cue' dir='ltr'>Anna is coming.</p></li>
</ol></section>
</section>
YU<section class='lesson'><h2>Lesson 2: Two</h2>
<p class='code'>Lesson code 6dccd5</p>
<section class='exercise'><h3>2.1 Fill the gaps</h3>
<ol>
<li lang='' dir='ltr'>Anna <b>kommt</b>.</li>
</ol></section>
<h3>Reviews due</h3>
<ul class='topics'>
<li><bdi>kommen</bdi>: 2.1 no. 1</li>
<li><bdi>present</bdi>: 2.1 no. 1</li>
</ul>
</section>
