@import "stet/look";

/* The colors of a record sleeve: green, gold and black, on old paper. The text is a little larger
   than usual, since many of these players were in the studio sixty years ago. */
@palette { color: #17643c; gray: warm }

:root {
  --font-size: 16px;
  --font-heading: "Iowan Old Style", "Palatino Linotype", Georgia, "Liberation Serif", serif;
  --radius: 6px;
  --background: light-dark(#faf6ec, #171512);
  --card: light-dark(#fffdf8, #211e1a);
  --popover: light-dark(#fffdf8, #282420);
  --muted: light-dark(#f4eedf, #292521);
  --secondary: light-dark(#f1ead8, #2e2a25);
  --accent: light-dark(#efe8d5, #332e28);
  --border: light-dark(#e4dbc4, #3a352e);
  --warning-soft: light-dark(#fdeab4, #3a2c10);
  --success-soft: light-dark(#d9f0d5, #18321f);
  --vinyl: #1c1a17;
  --gold: #f0b929;
}

h1 { font-size: 2.1rem; line-height: 1.15 }
h2 { font-family: var(--font-heading); font-size: 1.45rem }
h1, h2, h3, p, li, dd, blockquote { overflow-wrap: anywhere }

/* The frame */
.shell > header { border-bottom: 3px solid var(--gold) }
.brand { font-family: var(--font-heading); font-size: 1.15rem }
.brand svg { color: var(--gold) }
.card > header, .card > p, .decision > p, .own-answer > p, .sections header { margin: 0 }
.short { max-width: 30rem }
.eyebrow { font-size: .8rem; font-weight: 600; letter-spacing: .08em; text-transform: uppercase }
.written { white-space: pre-line }

/* A main column, with a narrower one beside it */
.beside { display: grid; gap: 2rem; align-items: start }
.sections { --gap: 2.5rem }
.sections > section { --gap: 1rem }
@media (min-width: 56rem) { .beside { grid-template-columns: minmax(0, 1fr) 20rem } }

/* Forms */
td dialog { text-align: start }
td dialog input { width: 100% }
dialog form > p { margin: 0 }
dialog.roomy { width: 40rem }
.field { display: grid; gap: .4rem; margin: 0; padding: 0; border: 0 }
.fields { display: grid; gap: 1rem; grid-template-columns: repeat(auto-fit, minmax(12rem, 1fr)); align-items: start }
.fields.date { grid-template-columns: 1fr 1.8fr .8fr }
.vouchers { --gap: .35rem; margin: 0; padding: 0; list-style: none }
.vouchers:empty { display: none }
.vouchers > li { display: flex; margin: 0; border: 1px solid transparent; border-radius: var(--radius); background: var(--secondary) }
.vouchers > .unfinished { border: 1px dashed var(--input); background: none }
.vouchers button { padding: .15rem .5rem }
.vouchers .voucher { flex: auto; white-space: normal; overflow-wrap: anywhere }

/* Accounts. A name is kept inside its own box, so that it can't cover an address or push it aside. */
.any-name { overflow: clip; white-space: normal; overflow-wrap: anywhere }
.account { display: grid; gap: .1rem; min-width: 15rem; margin: 0; white-space: normal }
.account > div { display: grid; grid-template-columns: 4rem minmax(0, 1fr); align-items: baseline; gap: .4rem }
.account dt { color: var(--muted-foreground); font-size: .85rem; font-weight: 400 }
.account dd { margin: 0 }
.account .address { font-weight: 600 }
.account .any-name { display: -webkit-box; -webkit-box-orient: vertical; -webkit-line-clamp: 3; contain: inline-size }
.account-option > .account { flex: 1; padding-block: .4rem }
.account-option + .account-option { border-top: 1px solid var(--border); border-radius: 0 }
form > .account { padding: .75rem 1rem; border-radius: var(--radius); background: var(--muted) }

/* Signing in */
.welcome { display: grid; align-items: center; min-height: 100dvh }
.welcome > .sign-in { width: calc(100% - 2rem); margin-block: 2rem }
.cover { display: grid; align-content: center; align-self: stretch; gap: 1rem; padding: clamp(1.5rem, 6vw, 5rem); border-bottom: 6px solid var(--gold); background: #123524; color: #faf6ec }
.cover > * { max-width: 32rem; margin: 0 }
.cover .record { width: clamp(4.5rem, 14vw, 11rem); margin-bottom: .5rem }
.cover .eyebrow, .cover li::marker { color: var(--gold) }
.cover h1 { font-size: clamp(2.2rem, 4.5vw, 3.6rem) }
.cover .lead { font-family: var(--font-heading); font-size: 1.3rem }
.cover ol { display: grid; gap: .4rem; padding-inline-start: 1.3rem }
@media (min-width: 56rem) {
  .welcome { grid-template-columns: 1.2fr 1fr }
  .cover { border-bottom: 0; border-inline-end: 6px solid var(--gold) }
}
.sign-in { width: 100%; max-width: 24rem; margin-inline: auto }
.signed-out { visibility: hidden }
.sign-in-again { width: 26rem; border: 0; background: none; box-shadow: none }
.sign-in-again[open] { display: grid; gap: 1rem }
.sign-in-again > .row { order: -1 }
.sign-in-again::backdrop { background: var(--background) }
fieldset[name=code] { display: contents }

/* Records */
.record { width: 2.75rem; height: auto; flex: none }
.record .vinyl { fill: var(--vinyl); stroke: #4a453d }
.record .groove { fill: none; stroke: #3d3932 }
.record .shine { fill: #fff; opacity: .1 }
.record .hole { fill: var(--background) }
.label-0 .label { fill: #d9482f }
.label-1 .label { fill: #2f9159 }
.label-2 .label { fill: #3b7fb8 }
.label-3 .label { fill: var(--gold) }
.label-4 .label { fill: #e5802b }
.with-record { display: flex; align-items: center; gap: .8rem; padding-block: .25rem }
.with-record small { display: block }
.session-title { font-family: var(--font-heading); font-size: 1.15rem; font-weight: 700 }

/* A session's sheet */
.sleeve { display: flex; flex-wrap: wrap; align-items: center; gap: 1rem 1.5rem }
.sleeve > .record { width: clamp(4rem, 14vw, 7rem) }
.sleeve > hgroup { flex: 1 1 12rem }
.tape-box { border-top: 6px solid var(--gold) }
.tape-box dl { display: grid; gap: .4rem; margin: 0 }
.tape-box dl > div { display: grid; align-items: baseline; grid-template-columns: 5.5rem 1fr }
.tape-box dt { color: var(--muted-foreground); font-weight: 400 }
.tape-box dd { margin: 0 }
.tape-box ol { margin: 0; padding: 1rem 0 0 1.4rem; border-top: 1px dashed var(--border); font-family: var(--font-heading); font-size: 1.1rem }
.song-editor { padding-top: 1rem; border-top: 1px dashed var(--border) }
.song-editor .song { flex: 1; font-family: var(--font-heading); font-size: 1.1rem }
.song-editor > form { gap: .5rem }
.credits { margin: 0; padding: 0; list-style: none }
.credits > li { display: grid; grid-template-columns: minmax(6rem, 9.5rem) 1fr auto; align-items: center; gap: 1rem; margin: 0; padding-block: .65rem; border-top: 1px solid var(--border) }
.credits .part { color: var(--muted-foreground); font-size: .8rem; font-weight: 600; letter-spacing: .06em; text-transform: uppercase }
.credits strong { font-family: var(--font-heading); font-size: 1.15rem }
.credits small { display: block }
.credits strong + .badge { margin-inline-start: .6rem }

/* Songs */
.granted { color: var(--success); font-weight: 600 }
.songs, .granted { display: block; font-size: .9rem; white-space: normal; overflow-wrap: anywhere }
.song-boxes > legend { margin-bottom: .4rem; padding: 0 }
.song-boxes label { font-weight: 400; overflow-wrap: anywhere }
.song-sheet > div { padding-top: .65rem; border-top: 1px solid var(--border); break-inside: avoid }
.song-sheet > .apart { border-top-style: dashed }
.song-sheet h3 { margin: 0 0 .25rem; font-family: var(--font-heading); font-size: 1.15rem }
.song-sheet ul, .song-sheet li, .song-sheet p { margin: 0; padding: 0; list-style: none }
@media print {
  .shell:has(.song-sheet) > header,
  main:has(.song-sheet) :is(button, .tape-box, .sections > :not(.song-sheet), .song-sheet > header) { display: none }
  .beside:has(.song-sheet) { display: block }
}

/* Claims */
.cards { --gap: 1.25rem; max-width: 49rem }
.question form, .decision form { max-width: none }
.cards > .card, .sections .card { --gap: .85rem }
.card h3 { font-family: var(--font-heading); font-size: 1.3rem }
article.card > .with-record { padding-block: 0 .85rem; border-bottom: 1px solid var(--border) }
a.session-title { color: inherit; text-decoration: none }
a.session-title:hover { text-decoration: underline }
.words { margin: 0; padding: 0 0 0 .9rem; border-inline-start: 3px solid var(--gold); color: inherit; font-family: var(--font-heading); font-size: 1.1rem; font-style: italic }
.reminder { --gap: .5rem }
.reminder > p { margin: 0 }

/* Answering */
.claimed .songs { color: var(--foreground); font-family: var(--font-heading); font-size: 1.3rem; font-weight: 600; line-height: 1.3 }
.verdicts { display: grid; grid-template-columns: repeat(auto-fit, minmax(10rem, 1fr)); gap: .6rem; margin: 0; padding: 0; border: 0 }
.choice { display: flex; align-items: center; gap: .7rem; padding: .7rem .85rem; border: 1px solid var(--border); border-radius: var(--radius); cursor: pointer; --tone: var(--muted-foreground) }
.choice small { display: block; color: var(--muted-foreground) }
.choice-confirm { --tone: var(--success) }
.choice-dispute { --tone: var(--destructive) }
.choice:hover { border-color: var(--tone) }
.choice:has(:checked) { border-color: var(--tone); box-shadow: 0 0 0 1px var(--tone); background: color-mix(in srgb, var(--tone) 8%, transparent) }
.lock { display: flex; align-items: center; gap: .4rem; margin-inline-end: auto }
.own-answer button { border: 1px solid var(--input) }
.own-answer { --gap: .4rem; padding: .75rem 1rem; border-radius: var(--radius); background: var(--muted) }

/* The desk */
.two-lines { display: grid; gap: .1rem; padding-block: .25rem }
.claimant { font-family: var(--font-heading); font-size: 1.15rem; font-weight: 700 }
.two-lines > .marks { --gap: .35rem; flex-wrap: wrap }
.contested { color: var(--warning); white-space: normal; overflow-wrap: anywhere }
.meter { display: inline-flex; align-items: center; gap: .6rem; white-space: normal }
.lamps { display: inline-flex; flex: none; gap: .25rem }
.lamps i { width: .85rem; height: .85rem; border: 2px solid var(--input); border-radius: 50% }
.lamps .lit { border-color: var(--success-mark); background: var(--success-mark); box-shadow: 0 0 6px var(--success-mark) }
.corners { display: grid; grid-template-columns: repeat(auto-fit, minmax(14rem, 1fr)); gap: 1rem }
.corners > div { --gap: .5rem; padding: 1rem; border-radius: var(--radius); background: var(--muted) }

/* Weighing claims */
.cases { display: grid; grid-template-columns: repeat(auto-fit, minmax(min(20rem, 100%), 1fr)); gap: 1.25rem }
.cases:empty { display: none }
.case { --gap: 1rem; display: flex; flex-direction: column; max-width: 46rem }
.case > header { flex-wrap: nowrap }
.case > header .avatar { width: 2.75rem; height: 2.75rem; font-size: 1rem }
.song-support { display: grid; gap: .6rem; margin: 0; padding: .75rem 1rem; border-radius: var(--radius); background: var(--muted); list-style: none }
.song-support li, .song-support p { margin: 0 }
.song-support .row { --gap: 0 .6rem; justify-content: space-between }
.testimony { margin: 0; padding: 0; list-style: none }
.testimony > li { display: grid; grid-template-columns: auto 1fr; gap: .7rem; margin: 0; padding-block: .85rem; border-top: 1px solid var(--border); --tone: var(--muted-foreground) }
.testimony > li > svg { width: 1.3rem; height: 1.3rem; margin-top: .1rem; color: var(--tone) }
.testimony p { margin: 0 }
.testimony .row { --gap: 0 .6rem; justify-content: space-between }
.testimony > .weight-counts { --tone: var(--success) }
.testimony > .weight-discounted { --tone: var(--warning) }
.testimony > .weight-disputes { --tone: var(--destructive) }
.weight { color: var(--tone); font-size: .875rem; font-weight: 600 }
.testimony .said { margin-top: .35rem; font-family: var(--font-heading); font-size: 1.1rem }
.caution { display: block; margin-top: .4rem; padding: .3rem .6rem; border-radius: var(--radius); background: var(--warning-soft); color: var(--warning) }
.decision { --gap: .5rem; margin-top: auto; padding-top: 1rem; border-top: 1px solid var(--border) }

@media (max-width: 40rem) {
  h1 { font-size: 1.7rem }
  [role=tablist] { gap: .8rem; font-size: .9rem }
  td.whole-line { grid-column: 1 / -1; flex-basis: 100% }
  .credits > li { grid-template-columns: 1fr auto; gap: 0 1rem }
  .credits .part { grid-column: 1 / -1 }
  .claims > li { grid-template-columns: 1fr; gap: .25rem }
}
