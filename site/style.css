@import "stet/look";

@palette { color: #b8336a; gray: warm }

:root {
  --font-heading: "Iowan Old Style", "Palatino Linotype", Palatino, Georgia, serif;
  --radius: 8px;
}

html,
body {
  background: light-dark(#f4efe6, #1b191c);
}

.app {
  --easel: clamp(420px, min(100dvh - 165px, 100vw - 690px), 1000px);

  width: fit-content;
  margin-inline: auto;
  padding: 14px 20px 20px;
}

.masthead {
  display: flex;
  flex-wrap: wrap;
  align-items: center;
  justify-content: space-between;
  gap: 8px 16px;
  margin-bottom: 14px;
  contain: inline-size;
}

.masthead hgroup {
  flex: 1 1 19rem;
}

.masthead h1 {
  font-size: 1.6rem;
  line-height: 1.2;
}

.masthead p {
  margin: 2px 0 0;
}

.toolbar {
  display: flex;
  flex-wrap: wrap;
  align-items: center;
  gap: 4px;
}

main {
  display: grid;
  grid-template: "before easel after" / 296px var(--easel) 296px;
  align-items: start;
  gap: 18px;
}

.easel,
.controls {
  display: grid;
  grid-template-columns: minmax(0, 1fr);
  gap: 12px;
}

/* The paper stays in sight while a long column of controls scrolls past it. */
.easel {
  position: sticky;
  top: 12px;
  grid-area: easel;
}

.before { grid-area: before }
.after { grid-area: after }

.panel {
  display: grid;
  grid-template-columns: minmax(0, 1fr);
  gap: 10px;
  padding: 12px 14px 14px;
  border: 1px solid var(--border);
  border-radius: 12px;
  background: var(--card);
}

.panel > header {
  display: flex;
  align-items: center;
  justify-content: space-between;
  margin: 0;
  color: var(--muted-foreground);
  font-variant-numeric: tabular-nums;
}

.panel h2 {
  margin: 0;
  color: var(--foreground);
  font-family: var(--font-heading);
  font-size: 1.15rem;
}

.hint {
  margin: 0;
  color: var(--muted-foreground);
  font-size: 0.8125rem;
  line-height: 1.35;
}

.slider {
  display: flex;
  align-items: center;
  gap: 6px;
}

.slider > :first-child {
  flex: 0 0 4.6rem;
}

.slider input {
  flex: 1;
  min-width: 0;
}

.reading {
  flex: 0 0 2.4rem;
  color: var(--muted-foreground);
  font-variant-numeric: tabular-nums;
  text-align: end;
}

.picture {
  display: block;
  width: 100%;
}

dialog > header {
  display: flex;
  align-items: center;
  justify-content: space-between;
}

dialog h2 {
  margin: 0;
  font-family: var(--font-heading);
  font-size: 1.3rem;
}

/* A tablet or a small laptop has one column of controls, which scrolls past the paper. */
@media (width < 1180px) {
  .app {
    --easel: clamp(300px, min(100dvh - 165px, 100vw - 375px), 1000px);
  }

  main {
    grid-template: "easel before" auto "easel after" 1fr / var(--easel) 296px;
    gap: 12px 18px;
  }
}

/* A phone has the paper first, and everything else below it. */
@media (width < 720px) {
  .app {
    width: auto;
    max-width: 30rem;
    padding: 10px 12px 20px;
  }

  .masthead {
    margin-bottom: 8px;
  }

  .masthead h1 {
    font-size: 1.4rem;
  }

  .toolbar {
    flex: 1 0 100%;
    justify-content: space-between;
  }

  main {
    display: flex;
    flex-direction: column;
    align-items: stretch;
  }

  .easel {
    display: contents;
  }

  dialog footer button {
    flex: 1 1 auto;
  }
}
