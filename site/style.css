@import "stet/look";

@palette { color: #0b7a8a; gray: warm }

:root {
  --radius: 10px;
  --font-heading: "Iowan Old Style", "Palatino Linotype", Palatino, Georgia, serif;
}

/* The plan's colours. The stage is light by day and dark at night, whatever the device prefers. */
.app, .stage {
  --ground: light-dark(#ecd0a8, #141d33);
  --wall: light-dark(#3a2a22, #e9e4da);
  --glass: light-dark(#f4fcff, #22344f);
  --shut: light-dark(#a5321b, #d4553a);
  --private: light-dark(#8a55b8, #c39bea);
  --idea: #ffcb3d;
  --on-idea: #2b2005;
  --loss: light-dark(#93280c, #ffbfa1);
  --air: light-dark(#0f8db3, #58cdf0);
}

.stuffy { --tint: light-dark(#ffc4a3, #7d1430); --ink: light-dark(#93280c, #ffd3c4) }
.some_air { --tint: light-dark(#fff5d6, #6a6812); --ink: light-dark(#6e5600, #fffbc9) }
.breezy { --tint: light-dark(#d9f3f0, #17444e); --ink: light-dark(#075f6b, #9fe8ee) }

.app { max-width: 1680px; margin: 0 auto; padding: 0 20px 48px }

.workbench {
  display: grid;
  grid-template-columns: minmax(0, 1fr) 380px;
  gap: 20px;
  height: clamp(600px, 100dvh - 68px, 980px);
}

.board { display: grid; grid-template-rows: minmax(0, 1fr) auto; gap: 8px; min-height: 0 }

.sheet { margin-top: 40px }
.sheet h2 { margin: 0 0 4px; font-size: 1.35rem }
.sheet > p { max-width: 75ch; margin: 0 0 14px }

.pairs { display: grid; grid-template-columns: 1fr 1fr; gap: 6px 10px }

/* On a narrow screen or on paper, the panel goes under the plan. */
@media (max-width: 900px), print {
  .app { padding: 0 10px 32px }
  .workbench { grid-template-columns: minmax(0, 1fr); height: auto }
}

@media print {
  .app { print-color-adjust: exact }
  .sheet { break-inside: avoid }
}
