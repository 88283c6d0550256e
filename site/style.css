@import "stet/look";

@palette { color: #e8a24a; gray: cool }

:root {
  --font-heading: "Iowan Old Style", "Palatino Linotype", Palatino, Georgia, "Liberation Serif", serif;
  --radius: 12px;
  --wall: #132326;
  --panel: #1c3235;
  --rule: #36514f;
  --cream: #f6efdf;
  --faded: #b1c4bd;
  --tea: #e8a24a;
}

body { margin: 0; background: var(--wall) }

main {
  display: flex;
  flex-direction: column;
  min-height: 100dvh;
  background: var(--wall);
  color: var(--cream);
  font-variant-numeric: tabular-nums;
}

main > header { display: flex; align-items: center; gap: 1.5rem; padding: 0.6rem 1.5rem }
h1 { margin: 0 auto 0 0; font-size: 1.6rem; font-weight: 600; font-style: italic }

.stage { position: relative; flex: 1; min-height: 11rem }
.stage canvas { position: absolute; width: 100%; height: 100% }
.stage { touch-action: none; user-select: none; -webkit-user-select: none; cursor: pointer }
