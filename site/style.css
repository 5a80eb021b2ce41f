@import "stet/look";

@palette { color: #d8402a; gray: warm; buttons: ink }

:root {
  --paper: #f6efdf;
  --ink: #22202b;
  --faded-ink: #625a52;
  --front: #d8402a;
  --behind: #4a8fcb;
  --gold: #f5b01e;
  --night: #14152b;
  --leap: #ff8068;
  --flaw: #a81fb5;
  --font-heading: "Iowan Old Style", "Palatino Linotype", Palatino, Georgia, "Liberation Serif", serif;
}

.game {
  position: fixed;
  inset: 0;
  overflow: hidden;
  outline: none;
  background: var(--paper);
  color: var(--ink);
  transition: background-color 700ms;
  user-select: none;
  -webkit-user-select: none;
}

.game.dark { --paper: var(--night); --ink: #f3eee2; --faded-ink: #a9aecb }

/* At the bottom, a toast would cover the pads. */
.toasts { --toasts-inset: 6.5rem 1rem auto auto }
