.list-badge {
  display: grid;
  flex: none;
  place-content: center;
  width: 24px;
  height: 24px;
  border-radius: 50%;
  background: var(--idea);
  color: var(--on-idea);
  font-weight: 700;
}

.plan-mark circle { fill: var(--idea); stroke: var(--on-idea); stroke-width: 4 }
.plan-mark text { fill: var(--on-idea); font-size: 32px; font-weight: 700; text-anchor: middle; dominant-baseline: central }

.before-after { white-space: nowrap }
