.stage {
  display: flex;
  flex-direction: column;
  min-width: 0;
  overflow: hidden;
  border-radius: 18px;
  background: var(--ground);
  color: var(--foreground);
  transition: background-color 0.5s;
}

.occasions {
  position: relative;
  z-index: 1;
  display: flex;
  flex-wrap: wrap;
  gap: 8px 16px;
  justify-content: space-between;
  align-items: start;
  padding: 12px 12px 0;
}

.winds { display: grid; grid-template-columns: repeat(var(--across), auto); max-width: 100%; height: auto }
.winds small { font-weight: 400; color: var(--muted-foreground) }

.ground { position: relative; flex: 1; min-height: 0 }

@media (max-width: 900px), print {
  .ground { flex: none; aspect-ratio: 4 / 3 }
}

@media (min-width: 601px) {
  .winds button { row-gap: 0; height: auto; white-space: normal; overflow-wrap: anywhere }
  .winds small { flex: none }
}

/* The panel leaves too little room for a speed beside each name, so they all go underneath. */
@media (900px < width <= 1040px) {
  .winds button { flex-direction: column }
}

@media (max-width: 600px) {
  .winds { display: flex; width: 100%; overflow-x: auto }
  .winds button { flex: 1 0 auto; flex-direction: column; gap: 0; height: auto }
}
