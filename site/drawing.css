/* The drawing of a fence. Its colors differ in lightness too, and each piece has its age on it. */
.seen-ready { --fill: #1f8060; --ink: #fff }
.seen-too_early { --fill: #f3d264; --ink: #3d3000 }
.seen-old { --fill: #ec9244; --ink: #3a1c00 }
.seen-very_old { --fill: #a3312c; --ink: #fff }
.seen-unseen { --fill: light-dark(#d9d6d0, #55524d); --ink: var(--foreground) }

.drawing { --wire-height: 2rem; position: relative; padding-top: 0.35rem; print-color-adjust: exact }
.large .drawing { --wire-height: 3rem }

.wire { position: relative; height: var(--wire-height) }
.piece {
  --mesh: color-mix(in srgb, var(--ink) 16%, transparent);
  position: absolute; inset-block: 0;
  display: grid; place-items: center; container-type: inline-size;
  color: var(--ink); font-size: 0.75rem; white-space: nowrap;
  background:
    repeating-linear-gradient(45deg, var(--mesh) 0 1px, transparent 0 8px),
    repeating-linear-gradient(-45deg, var(--mesh) 0 1px, transparent 0 8px),
    var(--fill);
  box-shadow: inset 1px 0 var(--card);
}
.piece b { z-index: 1; padding: 0 0.25rem; border-radius: 4px; background: var(--fill); font-weight: 600 }
@container (width < 2.6rem) { .piece b { display: none } }

/* A short piece that needs a look is widened, over its neighbors and any post, so it can't be missed. */
@container (width < 8px) {
  .piece:not(.seen-ready)::after {
    content: ""; position: absolute; z-index: 1; inset-block: 0; left: 50%; translate: -50%;
    width: max(100%, 6px); background: var(--fill);
  }
}

.posts { position: relative; height: 1.5rem; color: var(--muted-foreground); font-size: 0.75rem }
.posts span { position: absolute; top: 0.4rem; translate: -50%; white-space: nowrap }
.posts span::before {
  content: ""; position: absolute; left: calc(50% - 1.5px); bottom: calc(100% + 0.1rem);
  width: 3px; height: calc(var(--wire-height) + 0.65rem); border-radius: 2px;
  background: light-dark(#5b4634, #c9b49c); pointer-events: none;
}

.lane { position: relative; height: 6px; margin-top: 0.2rem; border-radius: 3px; background: var(--muted) }
.bar { position: absolute; inset-block: 0; min-width: 3px; border-radius: inherit; background: var(--lane-color, var(--muted-foreground)); print-color-adjust: exact }

.legend { display: flex; flex-wrap: wrap; gap: 0.25rem 1.1rem; margin: 0; padding: 0; list-style: none; color: var(--muted-foreground); font-size: 0.8125rem }
.legend li { display: flex; align-items: center; gap: 0.4rem; margin: 0 }
.swatch { flex: none; width: 0.85rem; height: 0.85rem; border-radius: 3px; background: var(--fill); print-color-adjust: exact }

.landmarks { position: relative; height: 3.5rem; font-size: 0.75rem }
.landmark { position: absolute; bottom: 0.75rem; display: flex }
.landmark.tall { bottom: 2.2rem }
.landmark b {
  z-index: 1; overflow: hidden; padding: 0 0.35rem; border-radius: 4px; background: var(--muted);
  font-weight: 500; text-overflow: ellipsis; white-space: nowrap;
}
.pole { position: absolute; bottom: 0; height: 0.8rem; border-left: 1px solid var(--muted-foreground) }
.pole.tall { height: 2.25rem }

.brackets { position: relative; height: 1.35rem }
.bracket, .swatch-bracket {
  border: solid var(--primary-text); border-width: 0 2px 2px; border-radius: 0 0 6px 6px;
  background: color-mix(in srgb, var(--primary-text) 10%, transparent);
}
.bracket {
  position: absolute; inset-block: 0; overflow: hidden; color: var(--primary-text);
  font-size: 0.75rem; font-weight: 600; line-height: 1.2rem; text-align: center; text-overflow: ellipsis; white-space: nowrap;
}
.bracket.mine { border-color: var(--primary); background: var(--primary); color: var(--primary-foreground) }
.swatch-bracket { width: 1.25rem; height: 0.7rem }

.sign {
  flex: none; display: grid; place-items: center; width: 1.5rem; height: 1.5rem; border-radius: 50%;
  font-size: 0.875rem; font-weight: 800; line-height: 1; print-color-adjust: exact;
}
.sign svg { width: 65%; height: 65%; stroke-width: 3.5 }
.sign.gap { z-index: 3; background: #d81e2c; color: #fff }
.sign.weak { z-index: 2; background: #2b2622; color: #ffd45e }
.sign.mended { background: var(--muted); color: var(--muted-foreground) }
.legend .sign { width: 1.1rem; height: 1.1rem; font-size: 0.7rem }
.signs { position: relative }
.signs .sign { position: absolute; bottom: calc(var(--wire-height) - 0.65rem); width: 1.25rem; height: 1.25rem; translate: -50%; box-shadow: 0 0 0 2px var(--card) }
