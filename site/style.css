@import "stet/look";

/* The build works out the page's colors from this one. `stet doc PAGE-PARTS.look` has the other settings, and the classes. */
@palette { color: #4f46e5 }

.whoami { flex-wrap: nowrap; justify-content: space-between }
.whoami a { display: flex; align-items: center; gap: 0.5rem; min-width: 0; color: inherit; text-decoration: none }
.fields { display: grid; gap: 1rem; grid-template-columns: repeat(auto-fit, minmax(9rem, 1fr)) }
.two-lines { display: grid; line-height: 1.3; padding-block: 0.25rem }
.role { text-transform: capitalize }
.form-card { max-width: 28rem }
dialog.roomy { width: 42rem }

.membership-fields { display: grid; gap: 0.75rem; grid-template-columns: 1fr 1fr 1fr auto; align-items: start }
.membership-fields > button { margin-top: 1.6rem }

@media (width < 40rem) {
  .membership-fields { grid-template-columns: 1fr 1fr; padding-top: 0.75rem; border-top: 1px solid var(--border) }
  .membership-fields > button { grid-area: 1 / 2; justify-self: end }
}

/* A list of events, down a line. */
.history { list-style: none; margin: 0; padding: 0 }
.history li { position: relative; padding: 0 0 1rem 1.25rem; border-left: 2px solid var(--border); margin-left: 0.25rem }
.history li:last-child { border-color: transparent; padding-bottom: 0 }
.history li::before {
  content: ""; position: absolute; left: -6px; top: 0.35rem; width: 10px; height: 10px;
  border-radius: 50%; background: var(--input);
}
.history p { margin: 0; overflow-wrap: anywhere }

.sign-in { width: 100%; max-width: 24rem; margin-inline: auto }
.signed-out { visibility: hidden }
.sign-in-again { width: 26rem; border: 0; background: none; box-shadow: none }
.sign-in-again[open] { display: grid; gap: 1rem }
.sign-in-again > .row { order: -1 }
.sign-in-again::backdrop { background: var(--background) }
fieldset[name=code] { display: contents }
