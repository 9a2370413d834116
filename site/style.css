@import "stet/look";

/* The red earth of the north, on warm grays. The build works out the other colors from these. */
@palette { color: #a8481c; gray: warm }

:root {
  --font-heading: "Iowan Old Style", Charter, Georgia, "Noto Serif", serif;
  --radius: 10px;
  --sand: light-dark(#f7eddc, #2a2119);
  --gold: #f0b44c;
}

.camel { width: 2rem; height: auto; color: var(--primary-text) }
.camel-books { fill: var(--gold) }
.camel-spines { stroke: #5a2a10; stroke-width: 1.3; stroke-linecap: round }
.brand { font-family: var(--font-heading); font-size: 1.15rem; white-space: nowrap }
.me { display: flex; align-items: center; gap: .5rem; color: inherit; text-decoration: none }

.short { max-width: 28rem }
.pair { display: grid; grid-template-columns: 1fr 1fr; gap: 1rem }
.new-walk { display: grid; grid-template-columns: 1fr 1fr 6.5rem auto; align-items: end; gap: .5rem }
.new-walk > * { min-width: 0 }

/* Signing in */
.welcome { display: grid; grid-template-columns: 3fr 2fr; min-height: 100dvh }
.welcome-picture {
  display: flex; flex-direction: column; gap: 1rem; padding: 16vh 5vw 0; color: #3b1a0a;
  background:
    linear-gradient(to top, #5a2a10 14vh, transparent 0),
    radial-gradient(circle at 76% calc(100% - 20vh), #fff3d1 0 11vh, transparent 11.1vh),
    linear-gradient(#fbe9c8, #f3b866 65%, #e0813a);
}
.welcome-picture h1 { font-size: clamp(2.2rem, 5vw, 4rem) }
.welcome-picture p { max-width: 30rem; font-size: 1.2rem }
.caravan { display: flex; align-items: end; gap: 1vw; margin: auto 0 calc(14vh - 3px) }
.caravan .camel { width: min(20%, 10rem); color: #5a2a10 }
.welcome-form { place-self: center; width: min(100%, 27rem); padding: 1.5rem }
.sign-in { width: 100%; max-width: 24rem; margin-inline: auto }
.signed-out { visibility: hidden }
.sign-in-again { width: 26rem; border: 0; background: none; box-shadow: none }
.sign-in-again[open] { display: grid; gap: 1rem }
.sign-in-again > .row { order: -1 }
.sign-in-again::backdrop { background: var(--background) }
fieldset[name=code] { display: contents }

@media (width < 48rem) {
  .new-walk { grid-template-columns: 1fr 1fr }
  .welcome { grid-template: auto 1fr / 1fr }
  .welcome-picture { padding: 2rem 1.5rem 0; background: linear-gradient(#fbe9c8, #e9994c) }
  .caravan { margin-bottom: -2px }
  .welcome-form { align-self: start }
}
