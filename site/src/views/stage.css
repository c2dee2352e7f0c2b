.stage {
  display: flex;
  flex-direction: column;
  min-width: 0;
  overflow: hidden;
  border-radius: 18px;
  background: var(--ground);
  color: var(--foreground);
  transition: background-color 0.5s;
}

.occasions {
  display: flex;
  flex-wrap: wrap;
  gap: 8px 16px;
  justify-content: space-between;
  padding: 12px 12px 0;
}

.winds { flex-wrap: wrap; height: auto }
.winds small { font-weight: 400; color: var(--muted-foreground) }

.ground { position: relative; flex: 1; min-height: 0 }
