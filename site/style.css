@import "stet/look";

@palette { color: #0b6bb5; gray: cool }

/* The frame */
.logo {
  display: inline-grid; place-items: center; position: relative; flex: none;
  width: 2.2em; height: 2.2em; border-radius: 0.35em;
  background: linear-gradient(150deg, #1a8fd1, #0a4f94); color: white;
  font-size: 0.875rem; font-weight: 650; line-height: 1;
}
.logo::before { content: "2"; position: absolute; inset: 0.4em auto auto 0.5em; font-size: 0.45em }
.logo::after { content: "He"; margin-top: 0.2em }
.whoami { flex-wrap: nowrap; justify-content: space-between }
.whoami a { display: flex; align-items: center; gap: 0.5rem; min-width: 0; color: inherit; text-decoration: none }

/* Signing in */
.doorway {
  display: grid; place-items: center; min-height: 100dvh; padding: 1rem;
  background: radial-gradient(70rem 35rem at 50% 115%, color-mix(in srgb, var(--primary) 30%, transparent), transparent);
}
.doorway > main { width: min(100%, 25rem) }
.sign-in { padding: 2rem }
.sign-in .logo { font-size: 1.5rem }
.signed-out { visibility: hidden }
.sign-in-again { width: 28rem; border: 0; background: none; box-shadow: none }
.sign-in-again[open] { display: grid; gap: 1rem }
.sign-in-again > .row { order: -1 }
.sign-in-again::backdrop { background: var(--background) }

/* Forms */
.field { display: grid; gap: 0.25rem; align-content: start }
.pair { display: grid; grid-template-columns: 1fr 1fr; gap: 1rem }
.short-form { max-width: 30rem }

/* Tables */
.named { display: inline-flex; align-items: center; gap: 0.5rem }
