@import "stet/look";

/* The red earth of the north, on warm grays. The build works out the other colors from these. */
@palette { color: #a8481c; gray: warm }

:root {
  --font-heading: "Iowan Old Style", Charter, Georgia, "Noto Serif", serif;
  --radius: 10px;
  --sand: light-dark(#f7eddc, #2a2119);
  --gold: #f0b44c;
}

.camel { width: 2rem; height: auto; color: var(--primary-text) }
.camel-books { fill: var(--gold) }
.camel-spines { stroke: #5a2a10; stroke-width: 1.3; stroke-linecap: round }
.brand { font-family: var(--font-heading); font-size: 1.15rem; white-space: nowrap }
.me { display: flex; align-items: center; gap: .5rem; color: inherit; text-decoration: none }

.short { max-width: 28rem }
.pair { display: grid; grid-template-columns: 1fr 1fr; gap: 1rem }
.new-walk { display: grid; grid-template-columns: 1fr 1fr; align-items: end; gap: .5rem }
.new-walk > * { min-width: 0 }
.new-walk > button { align-self: end; justify-self: stretch }
.footnote { margin-top: 1rem; color: var(--muted-foreground); font-size: .85rem }
summary { color: var(--muted-foreground) }

/* Each group has a hue, from which its bars and chips take their colors. */
.camp-0 { --hue: 195 } .camp-1 { --hue: 80 } .camp-2 { --hue: 305 } .camp-3 { --hue: 145 }
.camp-4 { --hue: 255 } .camp-5 { --hue: 355 } .camp-6 { --hue: 112 } .camp-7 { --hue: 45 }
[class*="camp-"] {
  --camp: oklch(.64 .12 var(--hue));
  --camp-pale: light-dark(oklch(.91 .055 var(--hue)), oklch(.36 .06 var(--hue)));
  --camp-text: light-dark(oklch(.35 .08 var(--hue)), oklch(.93 .05 var(--hue)));
}
.group-chip {
  padding: .1rem .55rem; border-radius: 1rem; background: var(--camp-pale); color: var(--camp-text);
  font-size: .85rem; font-weight: 500; text-decoration: none;
}

.getting-started { background: var(--sand) }
.getting-started ol { display: grid; gap: .75rem; margin: 0; padding: 0 }
.getting-started li { display: flex; align-items: center; gap: .6rem }

/* Stops */
.stops, .waits, .preview { margin: 0; padding: 0; list-style: none }
.stop { display: flex; align-items: center; gap: .25rem; margin-block: .25rem }
.stop > div { flex: 1; min-width: 0; margin-inline: .6rem }
li p { margin: 0 }
.met { display: flex; flex-wrap: wrap; gap: .25rem; padding-top: .15rem }
.nobody { color: var(--muted-foreground); font-size: .85rem; font-style: italic }
.leg {
  display: flex; align-items: center; gap: .4rem; margin-inline-start: 2.1rem; padding: .3rem 2.85rem;
  padding-inline-end: 0; border-inline-start: 2px dotted var(--input);
  color: var(--muted-foreground); font-size: .8rem;
}
.date-tile {
  display: grid; flex: none; width: 4.3rem; padding: .4rem 0; border-radius: var(--radius);
  background: var(--sand); line-height: 1.25; text-align: center;
}
.date-tile.today { background: var(--primary); color: var(--primary-foreground) }
.date-tile small { color: inherit; font-size: .75rem }
.preview { display: grid; gap: .4rem; padding: .75rem; border-radius: var(--radius); background: var(--muted) }
.preview li { display: flex; gap: .5rem; font-size: .9rem }
.preview svg { flex: none; margin-top: .15rem }

/* Delays */
.delay :is(h2, h3) { margin: 0 }
.delay h3 { margin-bottom: -.5rem }
.delay footer { display: flex; justify-content: end; gap: .5rem }
.touched { gap: .75rem }
.touched li { display: grid; gap: .1rem }

/* Suggestions */
.notices { margin-top: 1.5rem }
.notice {
  display: grid; grid-template-columns: repeat(auto-fit, minmax(min(100%, 21rem), 1fr)); gap: .75rem 2.5rem;
  padding: 1rem 1.25rem; border-radius: var(--radius); background: var(--sand);
}
.notice.urgent { box-shadow: inset 4px 0 var(--primary) }
.notice > div { display: grid; align-content: start; gap: .4rem }
.notice :is(h2, p) { margin: 0 }
.notice h2 a { color: inherit }
.notice > div > button { justify-self: end }
.changes { margin: 0; padding-inline-start: 1.1rem }
.lost { display: flex; align-items: center; gap: .5rem; color: var(--primary-text); font-weight: 600 }
.lost svg { flex: none }
.offers { display: grid; gap: .5rem; margin: 0; padding: 0 }
.offers li {
  display: flex; align-items: center; gap: .75rem; padding: .65rem .85rem;
  border: 1px solid var(--border); border-radius: var(--radius); background: var(--card);
}
.offers svg { flex: none; color: var(--primary-text) }
.offers div { display: grid; flex: 1 }
.offers small { color: var(--muted-foreground) }

/* Waits */
.waits { display: grid; gap: 1.1rem }
.waits li { display: grid; grid-template-columns: 1fr auto; gap: .25rem 1rem }
.waits a { color: inherit; font-weight: 600; text-decoration: none }
.waits a:hover { text-decoration: underline }
.waits small, .wait-bar { grid-column: 1 / -1 }
.waits small:not(.danger) { color: var(--muted-foreground) }
.wait-bar { display: flex; height: .7rem }
.waited { background: var(--camp) }
.to-come { background: var(--camp-pale) }
.wait-bar.open .to-come {
  background: repeating-linear-gradient(120deg, var(--camp-pale) 0 5px, transparent 0 8px);
}

/* One group */
.next-visit {
  display: flex; align-items: end; justify-content: space-between; gap: 1rem; padding: 0 1.5rem;
  border-radius: calc(var(--radius) * 1.5); background: linear-gradient(100deg, #fbe9c8 30%, #efa555);
  color: #3b1a0a;
}
.next-visit > div { display: grid; gap: .25rem; padding-block: 1.4rem }
.next-visit :is(h2, p) { margin: 0 }
.next-visit h2 { font-family: var(--font-heading); font-size: clamp(1.35rem, 4vw, 2rem); text-wrap: wrap }
.called-off { font-weight: 700 }
.next-visit .camel { flex: none; width: clamp(4rem, 16vw, 8rem); margin-bottom: -2px; color: #5a2a10 }
.visits .past .date-tile { background: var(--muted) }
.near-miss { display: flex; gap: .5rem; margin-top: .75rem; color: var(--muted-foreground) }
.near-miss svg { flex: none; margin-top: .2rem }
.calendar { display: grid; grid-template-columns: repeat(7, minmax(0, 1fr)); gap: 3px 0; font-size: .8rem }
.calendar > small { padding-inline: .3rem; color: var(--muted-foreground) }
.calendar > div { display: grid; align-content: space-between; height: 2.9rem; padding: .2rem .3rem; white-space: nowrap }
.calendar .staying { background: var(--camp-pale); color: var(--camp-text) }
.calendar .visit { background: var(--primary); color: var(--primary-foreground) }
.calendar .today { box-shadow: inset 0 0 0 2px var(--foreground) }
.calendar b { position: relative; font-size: .72rem }

/* Signing in */
.welcome { display: grid; grid-template-columns: 3fr 2fr; min-height: 100dvh }
.welcome-picture {
  display: flex; flex-direction: column; gap: 1rem; padding: 16vh 5vw 0; color: #3b1a0a;
  background:
    linear-gradient(to top, #5a2a10 14vh, transparent 0),
    radial-gradient(circle at 76% calc(100% - 20vh), #fff3d1 0 11vh, transparent 11.1vh),
    linear-gradient(#fbe9c8, #f3b866 65%, #e0813a);
}
.welcome-picture h1 { font-size: clamp(2.2rem, 5vw, 4rem) }
.welcome-picture p { max-width: 30rem; font-size: 1.2rem }
.caravan { display: flex; align-items: end; gap: 1vw; margin: auto 0 calc(14vh - 3px) }
.caravan .camel { width: min(20%, 10rem); color: #5a2a10 }
.welcome-form { place-self: center; width: min(100%, 27rem); padding: 1.5rem }
.sign-in { width: 100%; max-width: 24rem; margin-inline: auto }
.signed-out { visibility: hidden }
.sign-in-again { width: 26rem; border: 0; background: none; box-shadow: none }
.sign-in-again[open] { display: grid; gap: 1rem }
.sign-in-again > .row { order: -1 }
.sign-in-again::backdrop { background: var(--background) }
fieldset[name=code] { display: contents }

@media (width < 48rem) {
  .welcome { grid-template: auto 1fr / 1fr }
  .welcome-picture { padding: 2rem 1.5rem 0; background: linear-gradient(#fbe9c8, #e9994c) }
  .caravan { margin-bottom: -2px }
  .welcome-form { align-self: start }
}
